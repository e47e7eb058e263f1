.logbook { width: 50rem }
.stars { color: var(--rope); font-size: 1.1rem }
