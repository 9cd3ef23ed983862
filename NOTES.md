# Notes

## Open questions about the spec
- The spec doesn't say what to do with a judge who left an entry unranked. Such a scorecard is
  refused, since a guessed place would change who seems to stand apart.

## Rules that must always hold
1. The tallies are exactly those that I'd get by going through the pairs of entries one by one.
2. A tie never counts as a reversal.
3. Two judges' agreement is the same whichever of them comes first.
4. Without ties, identical rankings score 1 and opposite rankings score -1. No score is beyond those.
5. No pair that's left out of the closest pairs agrees as well as one that's named.
6. Nobody is singled out as furthest from the rest while another judge is as far, or further.
7. A scorecard with a mistake in it is refused, and I'm told where. Nothing is guessed.
