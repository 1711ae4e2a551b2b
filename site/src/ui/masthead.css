.masthead {
  display: flex;
  flex-wrap: wrap;
  gap: 2px 26px;
  align-items: center;
}

.masthead h1 {
  margin: 0;
  font-size: 1.7rem;
}

.masthead p {
  margin: 0;
  color: var(--muted-foreground);
}

.masthead nav {
  display: flex;
  margin: 0 0 0 auto;
}

.nights,
.nights span {
  display: flex;
  gap: 5px;
  align-items: center;
}

.nights span {
  margin-inline-end: 5px;
}

.nights i {
  width: 8px;
  height: 8px;
  border-radius: 50%;
  background: #394066;
}

.nights .past {
  background: #a8905c;
}

.nights .tonight {
  background: var(--lamp);
  box-shadow: 0 0 8px 2px rgb(255 217 138 / 0.6);
}

.totals b {
  color: var(--foreground);
}

#sheet-title:focus {
  outline: none;
}

.help,
.help ol {
  display: grid;
  gap: 10px;
}

.help b {
  color: var(--lamp);
}

@media (width <= 900px) {
  .masthead {
    justify-content: space-between;
    gap: 0 10px;
  }

  .masthead h1 {
    width: 100%;
    font-size: 1.45rem;
  }

  .masthead p {
    font-size: 0.8rem;
  }

  .masthead nav {
    justify-content: space-between;
    width: 100%;
  }

  .masthead nav button {
    padding-inline: 4px;
  }
}
