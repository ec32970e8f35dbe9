.composer {
  display: flex;
  flex-wrap: wrap;
  gap: 0.35rem;
}

.composer > :global(button) { flex: auto; width: auto; min-width: 0; touch-action: manipulation; }

.composer > :global(button:not(.primary)) {
  border-color: #ffffff1f;
  background-color: #ffffff0f;
}

@variant phone {
  .composer { flex-wrap: nowrap; gap: 0.25rem; }
  .composer > :global(button) { gap: 0.15rem; padding-inline: 0.3rem; font-size: 0.775rem; }
}
