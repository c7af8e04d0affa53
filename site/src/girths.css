.girths {
  display: flex;
  flex-wrap: wrap;
  justify-content: center;
  align-items: baseline;
  gap: 0 2.25rem;
  margin: 0;
  padding: 0;
  font: 1.1rem/2rem var(--font-heading);
  list-style: none;
}

li { margin: 0 }
i { color: var(--faint) }
b { font-size: 1.5rem; line-height: 1 }
.out b { color: var(--out) }
.in b { color: var(--in) }
