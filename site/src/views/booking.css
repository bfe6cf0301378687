section.panel { border-color: var(--warning-mark); outline: none }
form { display: grid; gap: 0.75rem; margin: 0 }
.pair { display: grid; grid-template-columns: 1fr 1fr; gap: 0.75rem }

.bookings { display: grid; gap: 0.375rem; margin: 0; padding: 0.75rem 0 0; border-top: 1px solid var(--border) }
.bookings:empty { display: none }
.bookings li { display: flex; align-items: center; justify-content: space-between; margin: 0 }
