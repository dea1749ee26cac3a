ul { display: grid; gap: 0.7rem; padding: 0; list-style: none; line-height: 1.35 }
