.history { margin: 0; padding: 0; list-style: none }
li {
  position: relative;
  display: grid;
  gap: .2rem;
  margin: 0 0 0 .3rem;
  padding: 0 0 1.1rem 1.1rem;
  border-left: 1px solid var(--border);
}
li:last-child { border-color: transparent }
li::before {
  content: "";
  position: absolute;
  left: -5px;
  top: .4rem;
  width: 9px;
  height: 9px;
  border-radius: 50%;
  background: var(--primary);
}
p { margin: 0; overflow-wrap: anywhere }
