.ending {
  display: grid;
  grid-template-columns: minmax(0, 1fr);
  gap: 16px;
  width: min(100%, 1000px);
  margin-inline: auto;
}

.ending hgroup {
  margin-top: 6px;
  text-align: center;
}

.ending h2 {
  color: var(--lamp);
  font-size: 2.2rem;
}

.lineage {
  display: flex;
  flex-wrap: wrap;
  gap: 8px;
  justify-content: center;
  margin: 0;
  padding: 0;
  list-style: none;
}

.lineage li {
  width: 116px;
  margin: 0;
}

.ending > button {
  justify-self: center;
}

.ending .stats,
.journal {
  width: min(100%, 620px);
  margin-inline: auto;
}

.ending .stats {
  display: grid;
  grid-template-columns: repeat(3, 1fr);
  text-align: center;
}

.ending .stats div {
  justify-items: center;
}
