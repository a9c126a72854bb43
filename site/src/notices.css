.notice { display: flex; flex-wrap: wrap; align-items: center; gap: 0.4rem 0.6rem }
.notice span { flex: 1 1 20rem }

.practice {
  padding: 0.45rem 0.6rem 0.45rem 0.9rem;
  border: 1px dashed var(--input);
  border-radius: 10px;
  font-size: 0.92rem;
}

.try { background: var(--chase); color: light-dark(#fff, #16110f) }

.welcome {
  display: grid;
  justify-items: center;
  gap: 0.8rem;
  padding-block: 3rem;
  text-align: center;
}
