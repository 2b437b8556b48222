.dedication-box { width: min(36rem, 100%); margin: 0.8rem auto 0; }
label { display: flex; align-items: center; gap: 0.6rem; color: #c9b7a4; }
input { flex: 1; min-width: 0; color: var(--cream); }
p { margin: 0.3rem 0 0; color: var(--gold); font-size: 0.85rem; text-align: center; }
