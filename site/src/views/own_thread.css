.own-thread { display: flex; align-items: center; gap: 0.4rem; }
input { flex: 1; width: 0; min-height: 0; padding: 0.15rem 0.4rem; }
input[type="color"] { flex: none; width: 2.2rem; height: 1.7rem; padding: 0.15rem; }
button { padding-inline: 0.4rem; }
