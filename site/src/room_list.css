.rooms { display: grid; grid-template-columns: repeat(auto-fill, minmax(min(13rem, 42%), 1fr)); gap: 0.6rem }

section { display: grid; grid-template-columns: minmax(0, 1fr); gap: 0.6rem; padding-top: 1rem; border-top: 1px solid #fff2; outline: none }
header { display: flex; flex-wrap: wrap; align-items: center; gap: 0.5rem 1rem }
h3 { margin: 0 auto 0 0; font: 700 1.3rem var(--font-heading) }

.own { position: relative; display: grid; grid-template: 1fr auto / minmax(0, 1fr); gap: 0.1rem }
.labels { position: absolute; top: 0.8rem; left: 0.8rem; display: flex; gap: 0.3rem; pointer-events: none }
.tools { display: flex; flex-wrap: wrap; gap: 0.1rem }
label { display: flex; align-items: center; gap: 0.5rem; min-width: 0; color: var(--muted-foreground); white-space: nowrap }
select { width: 12rem; min-width: 0; color: var(--foreground) }
.jump { justify-self: start; align-self: start; gap: 0.3rem; margin: -0.6rem 0 0 0.4rem }
