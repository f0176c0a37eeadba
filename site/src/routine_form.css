.part { display: grid; grid-template-columns: 10rem 1fr auto; align-items: start; gap: .5rem; padding: .75rem }
.part input { width: 100% }
.add-part { justify-self: start; align-self: start }

@media (max-width: 40rem) {
  .part { grid-template-columns: 1fr auto }
  .who { grid-row: 2; grid-column: 1 / -1 }
}
