label { display: flex; align-items: center; gap: 0.75rem; padding: 10px 12px 10px 18px }
select { flex: 0 1 20rem; min-width: 0; min-height: 40px }
