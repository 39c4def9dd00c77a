#tip {
  display: grid;
  align-items: center;
  min-height: 4rem;
  padding: 0.5rem 1rem;
  border-radius: 12px;
  background: var(--yellow);
  color: var(--ink);
  font-weight: 600;
  line-height: 1.3;
}
