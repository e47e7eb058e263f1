.logbook { width: 44rem }
.stars { color: var(--rope); font-size: 1.1rem }
