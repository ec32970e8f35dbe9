.offer {
  justify-self: center;
  margin-block: 0.5rem 0;
  border-color: #e9c46f66;
  background: none;
  color: var(--brass);
  touch-action: manipulation;
}

.offer:hover { background: #e9c46f26; }

.head-start {
  margin: 0;
  color: var(--brass);
  font-size: 0.925rem;
  text-align: center;
}
