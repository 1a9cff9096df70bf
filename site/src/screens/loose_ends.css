.loose-ends { flex-wrap: wrap; gap: 0.3rem 0.9rem; }
.all-done { --wash: var(--success-soft); --ink: var(--success); }
