.familiar {
  position: absolute;
  top: -4px;
  right: -4px;
  display: grid;
  padding: 3px;
  border-radius: 50%;
  background: var(--seen);
  color: #10121f;
}
