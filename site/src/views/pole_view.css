.street {
  --steel: linear-gradient(90deg, #6f7a82, #dfe5e8 40%, #7c878e);
  display: flex;
  flex-direction: column;
  align-items: center;
  gap: 1rem;
  padding-top: 1.4rem;
  border-radius: 1rem;
  background:
    var(--steel) center 2rem / 14px 100% no-repeat,
    var(--sky);
}

.blade {
  max-width: 90%;
  margin: 0;
  padding: 0.35rem 1.4rem;
  border: 2px solid #fff;
  border-radius: 8px;
  background: #0b6b3c;
  box-shadow: 0 0 0 3px #0b6b3c, 0 6px 12px -2px #0007;
  color: #fff;
  font: 700 1.45rem/1.2 var(--font-sign);
  text-align: center;
  overflow-wrap: anywhere;
}

.signs { display: grid; gap: 0.6rem; width: 100%; margin: 0; padding: 0 0.6rem; list-style: none }

.sidewalk {
  width: 100%;
  margin: auto 0 0;
  padding: 0.8rem 1.4rem;
  border-bottom: 10px solid #e9b824;
  border-radius: 0 0 1rem 1rem;
  background: var(--concrete);
  font-size: 0.85rem;
  text-align: center;
}
