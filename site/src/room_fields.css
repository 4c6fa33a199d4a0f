section { display: grid; gap: 0.6rem; }
.fields { display: grid; grid-template-columns: 1fr 1fr; gap: 0.45rem 0.5rem; }
label { gap: 0.15rem; min-width: 0; color: var(--dim); font-size: 0.78rem; }
select { width: 100%; min-width: 0; border-color: #6f659e; background-color: #2c2650; color: var(--cream); font-size: 1rem; }

.buttons { display: grid; grid-template-columns: 1fr 1fr; gap: 0.5rem; }
button { padding-inline: 0.4rem; white-space: nowrap; }
