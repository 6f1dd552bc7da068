.hint { margin: 0; text-align: center; color: #d9e8dd; line-height: 1.35 }

/* The longest hint takes two lines here, and the board mustn't move when a shorter one shows. */
@media (max-width: 1120px), (max-height: 780px) {
  .hint { min-height: 2.7em }
}
