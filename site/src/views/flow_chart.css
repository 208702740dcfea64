section { display: grid; grid-template-columns: minmax(0, 1fr); gap: 0.4rem; scroll-margin: 1rem }
header { column-gap: 1.5rem }
hgroup { flex: 1 1 12rem }
.zoom { gap: 0.15rem }
