# Notes

## Open questions
- **Can anything but ages split an entry?** The spec says that a split is proposed "only when two sightings conflict beyond the stated age tolerance", but it also speaks of spellings as a possible conflict. We take the first sentence strictly. Different names, or two lines in one census, are reported as conflicts and never cause a split. Once ages have split an entry, they do keep sightings out of the same group.
- **Is the tolerance for each age, or for a pair?** We take it to be for a pair: with a tolerance of 2, births in 1800 and 1802 agree, and births in 1800 and 1803 conflict.

## Rules that must always hold
1. An entry is split when two of its sightings' ages conflict beyond my tolerance, and never otherwise.
2. Every sighting of a split entry lands in exactly one group.
3. Spellings that I listed as variants of one name never count as a conflict.
4. No group holds two sightings that can't belong to one life.
5. I'm never shown two groups that could just as well be one person.
6. A last name that comes from either parent's first name is never held against a parent.
7. Every census line that's cited is the line of that number in my file, and no row is skipped silently.
