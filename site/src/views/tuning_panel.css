h2 { margin: 0.2rem 0 0; font: 500 0.85rem var(--font-sans); color: #d9e8dd }
.wanted { border-color: var(--paper); background: var(--paper); color: var(--ink) }
.pads { display: grid; grid-template-columns: repeat(3, minmax(0, 1fr)); gap: 0.4rem }

.pad {
  position: relative;
  flex-direction: column;
  gap: 0;
  height: auto;
  padding: 0.45rem 0;
  line-height: 1.2;
}

.pad .key-cap { top: auto; bottom: 0.3rem }
.pad strong { font: 700 1.1rem / 1.3 var(--font-heading) }
.pad small { color: inherit; opacity: 0.7 }
.sounding { background: #f0a63c26; color: #ffd391; box-shadow: inset 0 0 0 2px #f0a63c }
