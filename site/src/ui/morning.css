/* A badge's sign says the same as its color. */
.fate-returned::after,
.fate-chased::after {
  position: absolute;
  top: -4px;
  right: -4px;
  width: 20px;
  border-radius: 50%;
  color: #10121f;
  font-weight: 700;
  line-height: 20px;
}

.fate-returned::after {
  content: "✓";
  background: var(--safe);
}

.fate-chased::after {
  content: "✕";
  background: var(--seen);
}
