.verdict {
  display: grid;
  align-content: space-between;
  gap: 0.8rem;
  min-height: calc(16rem + var(--holidays-room, 0rem) + var(--grace-room, 0rem));
  padding: 1.1rem 1.4rem 0.7rem;
  border-radius: 1rem;
  background: linear-gradient(150deg, #2a3340, #171c24);
  color: #f3f5f7;
}

/* There's room for two lines of holidays and one of grace, so the card seldom changes size as they
   come and go. That's only for the look, since Steady keeps the week still. */
.has-holidays { --holidays-room: 4.5rem }
.has-grace { --grace-room: 2.5rem }

h2 { display: grid; margin: 0; --glow: #7fe3a8 }
h2.ban { --glow: #ff9a94 }
h2 small { color: var(--glow); font-size: 0.8rem; letter-spacing: 0.1em; text-transform: uppercase }
h2 strong { color: var(--glow); font: 700 4.4rem/1.1 var(--font-sign); white-space: nowrap }
h2 span { font-size: 1.05rem; font-weight: 500; letter-spacing: 0 }

dl { display: block; margin: 0 }
dl div { display: flex; justify-content: space-between; gap: 1rem; padding: 0.4rem 0; border-top: 1px solid #fff2 }
dt { flex: none; color: #b2bbc7 }
dd { margin: 0; font-weight: 600; text-align: end; overflow-wrap: anywhere }
dd button { color: #a9d0ff; font: inherit; text-decoration: underline }
