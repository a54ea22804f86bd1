@import "stet/look";

/* The colors are those of a woven Guatemalan belt: indigo, with stripes of cochineal and maize. */
@palette { color: #43399b; gray: warm }

:root {
  --font-size: 16px;
  --font-heading: "Iowan Old Style", Charter, Georgia, serif;
  --maize: light-dark(#d9930d, #f2b93b);
  --jade: light-dark(#17785c, #4cc79f);
  --weave: repeating-linear-gradient(90deg, #43399b 0 36px, #f2b93b 0 42px, #c2305f 0 66px,
    #f6efe2 0 70px, #1f9470 0 88px, #f6efe2 0 92px, #c2305f 0 116px, #f2b93b 0 122px);
}

.shell > header { border-bottom: 4px solid; border-image: var(--weave) 0 0 4 / 0 0 4px }
.brand svg { color: #f2c14e }
.account-link { flex-wrap: nowrap; color: inherit; text-decoration: none }
.fields { display: grid; gap: 1rem; align-items: start; grid-template-columns: repeat(auto-fit, minmax(9rem, 1fr)) }
:is(.card, .sky, .row, .porch) > p { margin-block: 0 }
.list small { white-space: normal }
.list small.notes { white-space: pre-line }
.turns li { padding-block: .9rem }
.turns .row { row-gap: .1rem; margin-bottom: .25rem }
.people { align-items: start }
.facts { column-gap: 1.5rem }
.facts > span { display: inline-flex; align-items: center; gap: .4rem }
.form-row { align-items: end }
.spotlight { margin-bottom: 1.25rem; border-inline-start: 5px solid var(--primary) }
.spotlight h2 { font-size: 1.4rem }
.short-form { max-width: 38rem }

/* The look puts the menu along the bottom at these widths, so a refusal goes above it. */
@media (max-width: 48rem) {
  #notices { bottom: calc(4.5rem + env(safe-area-inset-bottom)) }
}

.porch { max-width: 26rem; margin-inline: auto; padding: 8vh 1rem 2rem }
.shell .porch > :is(.brand, .button) { display: none }
.porch .brand {
  display: flex; align-items: center; gap: .6rem; padding-bottom: 1rem;
  background: var(--weave) bottom / 100% 6px no-repeat;
  color: inherit; font: 600 1.6rem var(--font-heading); text-decoration: none;
}

.sky {
  display: grid; gap: .7rem; padding: 1.5rem; border-radius: calc(var(--radius) * 1.5);
  background: linear-gradient(160deg, #1d1850, #43399b); color: #eeeaff;
}
.sky h2 { color: #fff; font-size: 2rem }
.moons { display: flex; flex-wrap: wrap; gap: .3rem; color: #f2c14e }
.moons:empty { display: none }
.moons svg { width: 1.4rem; height: 1.4rem; fill: currentColor }

.notes { white-space: pre-line; overflow-wrap: anywhere }
.diets, .badges { display: inline-flex; flex-wrap: wrap; gap: .25rem }
.diet-choices { display: grid; grid-template-columns: repeat(auto-fill, minmax(8.5rem, 1fr)) }

.sign-in { width: 100%; max-width: 24rem; margin-inline: auto }
.signed-out { visibility: hidden }
.sign-in-again { width: 26rem; border: 0; background: none; box-shadow: none }
.sign-in-again[open] { display: grid; gap: 1rem }
.sign-in-again > .row { order: -1 }
.sign-in-again::backdrop { background: var(--background) }
