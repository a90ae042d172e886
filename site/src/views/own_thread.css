.own-thread {
  display: grid;
  grid-template-columns: auto auto minmax(0, 1fr) auto;
  align-items: center;
  gap: 0.4rem;
}

input { width: 100%; min-height: 0; padding: 0.15rem 0.4rem; }
input[type="color"] { width: 2.2rem; height: 1.7rem; padding: 0.15rem; }
button { padding-inline: 0.4rem; }
