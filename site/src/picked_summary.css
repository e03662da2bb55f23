.extra { display: grid; gap: 0.4rem; outline: none }
.taking { display: flex; flex-wrap: wrap; gap: 0.4rem 0.6rem; align-items: center }
.taking small { flex: 1 1 7rem; font-size: 0.8rem; line-height: 1.2 }

/* Accept is just below the last button. This keeps it from moving up under a second click when
   that button goes. second_press.stet has the other two guards. */
@media (width >= 56rem) {
  .extra:last-child .taking { min-height: 2rem }
}
