.app { display: grid; grid-template: auto minmax(0, 1fr) / 16.5rem minmax(0, 1fr); height: 100dvh }
aside { overflow-y: auto; border-inline-end: 1px solid var(--faint); scrollbar-width: thin }
main { display: grid; grid-template: minmax(0, 1fr) auto / minmax(0, 1fr) }
footer {
  display: flex;
  align-items: center;
  justify-content: center;
  gap: 12px;
  padding: 6px 16px;
  border-top: 1px solid var(--faint);
  background: var(--chosen);
}

.masthead {
  grid-column: 1 / -1;
  display: flex;
  align-items: center;
  gap: 16px;
  height: 44px;
  padding: 0 16px;
  background: #1b2644;
  color: #fff;
}
.masthead h1 {
  display: flex;
  align-items: center;
  gap: 8px;
  margin: 0;
  font-size: 1.1875rem;
  white-space: nowrap;
}
.masthead h1 :global(svg) { color: #ffe066 }
.masthead p {
  margin: 0;
  overflow: hidden;
  color: #b9c2dc;
  text-overflow: ellipsis;
  white-space: nowrap;
}
.masthead button {
  display: flex;
  align-items: center;
  gap: 5px;
  margin-inline-start: auto;
  padding: 6px 8px;
  border-radius: 5px;
  outline-color: #fff;
}
.masthead button:hover { background: #fff2 }

@media (width < 50rem) {
  .masthead p, .masthead button span { display: none }
}
