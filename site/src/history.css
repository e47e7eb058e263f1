.logbook { width: 46rem }
.stars { color: var(--rope); font-size: 1.1rem }
