.help { display: grid; gap: 0.8rem }
header { display: flex; align-items: center; justify-content: space-between; margin: 0 }
h2 { font-size: 1.6rem }
ol { display: grid; gap: 0.5rem; margin: 0; padding-left: 1.3rem }
li, label { margin: 0 }
b { color: var(--lamp); font-weight: 600 }
.found { min-height: 4.5em; font-size: 0.8rem; overflow-wrap: anywhere; color: var(--mist) }
