.standing {
  min-height: 3em;
  margin: 0;
  color: var(--soft);
  font-size: 0.925rem;
  line-height: 1.5;
  text-align: center;
}

.wrong { color: #ffb3ba; }

@variant phone {
  .standing {
    align-content: center;
    min-height: 2.7em;
    font-size: 0.8rem;
    line-height: 1.3;
  }
}
