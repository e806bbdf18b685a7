.damage {
  display: grid;
  align-content: center;
  min-height: var(--damage-height);
  margin: 0;
  padding-inline: 1rem;
  background: #4a1c17;
  font-size: 0.8rem;
  line-height: 1.25;
}
