# Notes

## Rules that must always hold
1. An entry is split when two of its sightings' ages conflict beyond my tolerance, and never otherwise.
2. Every sighting of a split entry lands in exactly one group.
3. Spellings that I listed as variants of one name never count as a conflict, however I spread them over that name's rows.
4. No group holds sightings that no one life could cover.
5. I'm never shown two groups that could just as well be one person.
6. A patronymic that comes from either recorded parent's first name is never held against a parent, if it's made by a genitive that I listed for that name or by a regular genitive of any of its listed spellings. README.md says which last names are read as patronymics, and gives the limits.
7. Every census line that's cited is the line of that number in my file, and no row is skipped silently, wherever I've typed a quote mark.
8. A last name never fits a parent by a genitive that only another name has.
9. A ruling settles only what it names. Anything else that's wrong with that entry is still reported.
10. Every ruling in every file that I name is either applied or listed as matching nothing, or else the run stops.
11. Ruling on a possible slip's age always ends that split.
12. A middle name never conflicts with its own initial, or with a name that has none.
13. Comparing middle names never changes which parents are doubted.
14. Putting one of README.md's titles before a name never changes what's found, unless I've listed it as a spelling or a name ruling names that line.
15. A mark in place of a name never joins two rows of the names file.

These rules, and those below, hold for the census lines as I've ruled them.

## Other rules
README.md gives most of the rules. These are the rest.

### Files
- A year is from 1000 to 9999, and an age or a tolerance from 0 to 150. Ids must match exactly.
- The first mistake in a file stops the run. Two columns of one name are a mistake, even ignored ones, and so is an id that isn't in the register, unless it's in a ruling. Rows with nothing in them are passed over, however many cells they have.
- Stray quotes in several columns may leave no one cell with a whole row's separators. So a row, or the header, also stops the run if two of its lines would each be exactly one whole row without the quotes.
- In telling a ditto mark, Unicode's modifier letters count as marks in the names file's `name` column, since several look like a quote mark. In a household they count as letters.

### Names
- Names and households are compared without regard to case, or to unseen characters such as a soft hyphen. Accents count, so Arni has to be listed to match Árni.
- Punctuation in a name is ignored, as in "[Jónsson?]" or "Jónsson, yngri", but for a period after s or d. That period counts when a title is looked up among the spellings, so with only "Mad." listed, "Mad" is still a title. It doesn't count in a middle name or a `name` ruling.
- A spelling that's listed under two names matches both, and doesn't make them one name, even if it's the `name` of one of them.
- A name with no patronymic agrees with any patronymic, and Jónson is the same as Jónsson.
- If several words of a name could be its patronymic, it's the first that comes from a listed name, or else the first of all. A -sen or a -d after another of them is a family name.
- A lone s or d isn't joined to a word that's already a patronymic from a listed name, as in "Jónsdóttur d. 1850", unless that makes another. In "Jón s dóttir", both endings are joined.
- A second word that's nothing but marks, as in "Jón ? Páll Einarsson", leaves the name with no middle name.
- A last name that's listed whole may have any ending but a -d with no period. It also fits a parent whose own regular genitive is listed with it, as Bjarnarson fits Björn when it's a variant of Björnsson. "Rósen" under Rósenberg is a short form with or without its period, and so isn't a whole last name.

### Splits
- A sighting with no age and a new household goes to the eldest person that it fits.
- An age that's been ruled a slip isn't one of the three written ages that a possible slip needs. The sighting that shares a possible slip's household label may be from any census, and may have no age.

### Parents
- If a child and a recorded parent both have an age on record, the parent is doubted when no pair of their ages fits. If just one has, the other was born by their earliest census, however long before, and if neither has, there's no such doubt. The doubt cites the nearest miss, the child first, with the earliest sighting for someone who has no age. A tie goes to the first in the file.
- In offering a likelier parent, and in giving a child to one of a split entry's people, a blank age is taken from that person's other sightings. Someone with no age on record may then be anyone's parent, and may be the child of anyone who was old enough by that census, but isn't taken to be under 15.
