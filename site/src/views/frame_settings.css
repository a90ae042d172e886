input { width: 2.9rem; min-height: 0; padding: 0.15rem 0.4rem; text-align: end; }
.unit { display: inline-block; width: 1.5rem; }
.segmented button { padding-inline: 0.3rem; }
.board-choice { display: grid; grid-template-columns: 4.6rem 1fr; align-items: center; gap: 0.5rem; }
