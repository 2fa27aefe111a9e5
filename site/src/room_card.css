.room { display: grid; align-content: start; justify-content: stretch; gap: 0.25rem; padding: 0.4rem; border-radius: 10px; text-align: left }
.room:hover, .room[aria-current="true"] { background: #fff2 }
.room strong { overflow-wrap: anywhere; white-space: normal }
.thumbnail { width: 100%; height: auto; border-radius: 5px; background: var(--wallpaper) }
.thumbnail :global(*) { animation: none !important }
.score { display: flex; align-items: center; gap: 0.5rem; color: var(--muted-foreground) }
.under-way { color: var(--gold) }
