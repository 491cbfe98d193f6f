.needs { display: grid; gap: .75rem }
.needs li > div { overflow-wrap: anywhere }
.choices { display: grid; grid-template-columns: repeat(auto-fill, minmax(12rem, 1fr)); gap: .5rem 1rem; overflow-wrap: anywhere }
