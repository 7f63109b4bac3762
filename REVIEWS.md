# Reviews

## 2027-01-08, of cb43449
All of this was seen in the built program, with the default tolerance. Rows are given without their headers: `name,genitive,variants`, `id,name,father,mother` and `year,household,name,age,entry`.

### What I tried
- **Names:** middle names that are shortened, listed or end like a patronymic, accents in both Unicode forms, case, and an editor's marks in each place. Bugs 1 to 4 are from these.
- **Splits:** 20,000 drawn entries, half with middle names, against a checker of my own. It found no wrong or missed split or conflict, no lost sighting and no two groups that could be joined.
- **Parents and rulings:** the edges of a father's age, a loop with a confirmed link, a slip with another middle name, stale rulings, and the extremes of year, age and tolerance. All were right.
- **Files:** empty, cut short, pasted in twice, with a byte-order mark, tabs, CR LF, bare CRs or control characters, through a link or a pipe, the report as input, and a full disk. Each was read rightly or refused. Ditto marks gave bug 5.
- **Size:** a loop of 200,000 ancestors takes 1.4 s. One entry that fuses 100 men with uneven ages takes 1 s, and 300 take 29 s, which is far beyond one farm.

### Bugs, worst first
**1. Listing a short form as a variant makes it conflict as a middle name, and the real father is doubted.**

    names      Einar,Einars,
               Halldór,Halldórs,Halld.
    register   F,Einar Pálsson,,
               A,Jón Halldór Einarsson,F,
    census     1850,Hóll,Jón Halldór Einarsson,30,A
               1855,Hóll,Jón Halld. Einarsson,35,A

- Right: nothing to report. SPEC.md says that listed variants never conflict, "Halld." is also the start of Halldór, and Einarsson is from the father's listed genitive (rules 3 and 6).
- Got: "Census lines 2 and 3 have names that aren't listed as variants", line 3 isn't the register's name, and Einar is a doubtful father. With "Halld." taken out of the names file, there's nothing to report.
- With `Jóhannes,Jóhannesar,Jóhs.`, Jón Jóhs. Einarsson conflicts with Jón Jóhannes Einarsson in the same way.

**2. The same listing hides a wrong father and a conflict, without a word.**

    names      Hallur,Halls,
               Halldór,Halldórs,Halld.
    register   F,Halldór Pálsson,,
               A,Jón Hallsson,F,
    census     1850,Hóll,Jón Hallsson,30,A
               1855,Hóll,Jón Halldórsson,35,A

- Right: Halldór is a doubtful father, and the two lines conflict. Halls is only Hallur's genitive (rule 8), and what she listed is a short form of a first name.
- Got: nothing to report, and exit code 0. With "Halld." taken out, both are reported.

**3. A middle name is taken for the patronymic even when the real one is from a listed name.** Each case has `Einar,Einars,` and one more row in the names file. The two names are one entry's, aged 30 in 1850 and 35 in 1855.

| Also listed | One name | The other |
|-|-|-|
| `Samson,Samsonar,` | Páll Samson Einarsson | Páll S. Einarsson, or Páll Einarsson |
| `Stefán,Stefáns,Stephen` | Ólafur Stephensen Einarsson | Ólafur S. Einarsson |
| `Hallur,Halls,` | Jón Halldór Einarsson | Jón Halld. Einarsson |
| `Steinn,Steins,` | Jón Steindór Einarsson | Jón Steind. Einarsson |

- Right: they agree. A middle name never conflicts with its initial, its start or a name that has none (the ticket, and rule 12). README.md's limit on such words is only for a real patronymic that isn't from a listed name, or is found on a second reading.
- Got: each pair "have names that aren't listed as variants". With Samson listed, a father Einar is doubted over Páll Samson Einarsson, and the real conflict with Páll Samson Jónsson is missed.
- With `Sigurður,Sigurðar,Sivert`, Guðrún Sivertsen Einarsdóttir is doubted as a mother for her sex, and her father Einar is doubted too. README.md says that a -sen counts only "if the name has no other" patronymic.
- NOTES.md's "the first that comes from a listed name" does describe this choice of word, so that line is at odds with rule 12 and with README.md.

**4. A mark with spaces around it counts as a word of the name.**

    names      Einar,Einars,
    register   F,Einar Pálsson,,
               A,Anna Einarsdóttir,F,
    census     1850,Hóll,Anna Einars (?) dóttir,30,A

- Right: nothing to report, as with "Anna Einars(?) dóttir". NOTES.md says that punctuation in a name is ignored.
- Got: the name isn't the register's, and Einar is a doubtful father.
- "Anna Einars - dóttir", "† Anna Einarsdóttir" and "? Anna Einarsdóttir" also conflict with Anna Einarsdóttir.

**5. Some quote marks aren't refused as a ditto mark, so people from two farms share a household.**

    names      Jón,Jóns,
    register   F,Jón Pálsson,,
               C,Páll Jónsson,F,
    census     1850,Hóll,Anna Briem,40,
               1850,’’,Páll Jónsson,5,C
               1850,Nes,Þóra Briem,40,
               1850,’’,Jón Einarsson,40,

- Right: the run stops at line 3, as it does for `”`. NOTES.md says so of any household that has a quote mark and no letter or digit.
- Got: Páll, of Hóll, "lives with a likelier" father, who is at Nes. The same goes for `‘‘`, `‚‚` and `«`, and for a household that's only a space of no width.

### For the owner to decide
These follow the rules as they're written, but could hurt. I tried each.

Passed over without a word:
- **An ending that isn't read switches off two checks.** A father Einar passes for Anna Jónsdtr., and Anna Sigríður Jónsdtr. agrees with Anna María Jónsdóttir. So does Anna Sigríður Einarsd with Anna María Einarsdóttir, until Einar is listed.
- **A final s never tells two last names apart.** So Páll Lárusson fits a mother Lára, and Páll Maríusson a mother María, even with Lárus and Maríus listed. His recorded father Jón then isn't doubted.
- **A last name never counts against a mother.** Páll Helguson, 5, has the recorded mother Guðrún and no father, and lives with Helga, 30. Nothing is reported.
- **A short row between two quote marks is lost,** though it's only one cell short. Its age would have split the entry, but the exit code was 0.
- **A `twice` ruling** on two lines at Hóll also ends their conflict with a third at Nes.

Reported, but misleading:
- **Middle names can give a split one person too many.** Take Anna Jónsdóttir (21 in 1835), Anna María (25 in 1840, and 28 in 1845) and Anna Sigríður (34 in 1850), in four households. The report has "probably 3 people" and parts the two Anna Marías, though two people fit. That happened in 63 of 7,011 drawn splits with middle names, and none of 6,954 without.
- **An illegible patronymic is joined to the middle name.** "Anna María [?]dóttir" conflicts with Anna María Einarsdóttir, and her father Einar is doubted. "Anna [?]dóttir" agrees with Anna Einarsdóttir.
- **A third initial is joined to it too,** if the name is read again. With Páll listed, Jón Páll S. Einars son conflicts with Jón Páll Einarsson.
- **A period after s or d.** "Anna Jóns.dóttir" conflicts with Anna Jónsdóttir, and a mother "Anna Jóns. dóttir" is doubted for her sex.
- **The ditto mark `-//-`** is taken as a label, with the result in bug 5.
- **README.md's other limits** and the open question on "Th." each give the false doubt, offer or conflict that they describe.

## 2027-01-08, a second look, of e39b168
The code is the same as above, so bugs 1 to 5 still stand, and the numbers go on from them. All of this was seen in the built program, and rows are given as above.

### What I tried
- **The names file:** ditto marks, notes, placeholders, variants of two words and family names. Bug 6 is from these.
- **Names as a transcriber types them:** titles, missing spaces, the last name first, footnotes, and words such as "his daughter". Bugs 7 and 8 are from these.
- **The command line:** options that are repeated or malformed, files in the wrong order, a folder and a closed output. Bug 9 is from these.
- **Who goes in which group:** 71,000 drawn splits with only ages in conflict, at tolerances of 0 to 3, against every other way to share them out. The number of people, the households kept, "born about", "could also be" and the place of a blank age were all right. Bug 10 was built by hand. In 18,000 more, each fused from two or three known lives with repeated censuses, none had too many people, and reversing the file never changed how many.
- **Ancestors:** 30,000 entries with drawn parents, against a checker of my own. Just the 10,156 links that are on loops were doubted.
- **Size:** 3,000 children under one household label take 2 s, and a split entry with 1,000 children 0.2 s.

### Bugs, worst first
**6. Ditto marks in the names file make two names one, and hide a conflict and a wrong father without a word.** `""""` is how a spreadsheet saves a `"`. `〃` does the same.

    names      Jón,Jóns,Jon
               """",,Joen
               Sigurður,Sigurðar,Sigurd
               """",,Sivert
    register   F,Sivert Pálsson,,
               A,Páll Joensen,F,
    census     1850,Hóll,Joen Pálsson,30,F
               1855,Hóll,Sivert Pálsson,35,F

- Right: the run stops at line 3 of the names file, as it does for such a household. Or else the report is the one that comes with Jón and Sigurður written out: the two lines conflict, and Sivert is a doubtful father. She never listed Joen and Sivert as one name (rule 8), and README.md invites several rows for a name.
- Got: nothing to report, and exit code 0. In turn, Joen Pálsson "isn't listed as a variant" of a register's Jón Pálsson.

**7. A title before a name is taken for the first name, so a real father is doubted and two men pass as one.**

    names      Jón,Jóns,
    register   F,séra Jón Einarsson,,
               A,Páll Jónsson,F,

- Right: nothing to report. Jónsson is from the listed genitive of the father's first name (rule 6), and none of README.md's limits has a title in this place. NOTES.md does say that a name is compared by its first word.
- Got: a doubtful father, since "the last name isn't from a recorded parent's first name".
- Sr. Jón Briem (30 in 1850) and Sr. Páll Briem (35 in 1855) on one entry give nothing to report. And a child of Sr. Jón Einarsson who lives with Sr. Páll Pálsson "lives with a likelier" father.

**8. An initial with no space after its period conflicts with its own name, and the real father is doubted.**

    names      Jón,Jóns,
    register   F,Jón Einarsson,,
               A,Anna María Jónsdóttir,F,
    census     1850,Hóll,Anna M.Jónsdóttir,30,A

- Right: nothing to report, as with "Anna M. Jónsdóttir" (rules 6 and 12). README.md's limit is only for two initials that run together, and doesn't put a parent in doubt.
- Got: the name isn't the register's, and Jón is a doubtful father.

**9. Of two `--rulings` files, the first is dropped without a word.** The option is the usual "last one wins", but here that loses her rulings.

    register   A,Jón Jónsson,,
    census     1835,Hóll,Jón Jónsson,30,A
    old.csv    age,A,1835,Hóll,45
    new.csv    twice,A,1835,Hóll,

- Right: `--rulings old.csv --rulings new.csv` is refused, or the ruling in old.csv is listed as matching nothing, as it is by itself (rule 10).
- Got: "Applied 1 of 1 ruling", and exit code 0. A first file's rulings that do match aren't applied, and the file needn't even exist.

**10. A household is parted though the same number of people would keep it, with only ages in conflict.** This is rare, and no drawn split had it. All six lines are Jón Jónsson's, on one entry.

| Year | 1835 | 1840 | 1845 | 1850 | 1855 | 1860 |
|-|-|-|-|-|-|-|
| Household | Vík | Hóll | Hóll | Nes | Nes | Hóll |
| Age | 35 | 38 | 42 | 46 | 50 | 53 |

- Right: three people, of 1835-40, of 1845-55 and of 1860. That keeps Nes together, and Hóll has to be parted in any case. NOTES.md keeps a household together "unless that would take an extra person", and README.md allows for a grouping that parts fewer only when names or repeated censuses conflict too.
- Got: three people, of 1835, of 1840-50 and of 1855-60. Both Hóll and Nes are parted.

### For the owner to decide
These follow the rules as they're written, but could hurt. I tried each.

Passed over without a word:
- **Every word in `variants` is a spelling.** `Anna,Önnu,Ane Marie` makes Marie agree with Anna, and `Jón,Jóns,Joen (not Jónas)` makes Jónas agree with Jón.
- **A -son agrees with a -dóttir.** Sig. Jónsson and Sig. Jónsdóttir on one entry give nothing to report. Nor does one entry, Jón Briem, as both the father and the mother of a child.
- **The last name first.** "Jónsson, Páll" agrees with "Jónsson, Einar", and the father isn't checked.
- **A note that touches the ending.** "Anna Einarsdóttir[sic]" and "Anna Einarsdóttir¹" agree with Anna Jónsdóttir, and her father Jón passes.
- **Meeting the wrong half of a split father counts as meeting him.** Páll, 3, is seen only with the 5-year-old of his father's two people, and lives with another Jón, 30. The split is reported, but Páll is shown under no one, and no likelier father is offered.
- **No age, no limit.** A mother who's 70 in 1703 passes for a child with no age who's first seen in 1901. So does a mother with no age, first seen in 1901, for a child who's 70 in 1703.

Reported, but misleading:
- **A blank age takes a child to the wrong man.** Hóll has one Jón born in 1770 (seen in 1801 and 1816) and one born in 1815 (seen in 1840 and 1850). A blank age there in 1845 goes to the elder, marked as fitting both. But a baby of that census is then "probably" the 75-year-old's alone.
- **A likelier father may be a brother or a woman.** Páll, 3, is offered Jón, 20, whom the register has as his father's son. Páll Helguson is offered Helga Briem.
- **Words of kinship are read as last names.** The father Jón is doubted over "Anna Jónsd, dóttir hans", "Anna Jónsdóttur, dóttir bónda" and "Páll Briem fósturson".
- **So is any last word in s. or d.** A father "Jón Briem cand." is doubted for his sex, and Jón Thorlacius over a son "Páll Thorlacius." with a final period.
- **Listing a family name's spellings makes it a patronymic.** With `Stephensen,,Stefensen`, both parents of Magnús Stephensen, Ólafur and Sigríður Stephensen, are doubted. Without that row, neither is.
- **A "?" or "-" counts as a genitive.** With `Örn,?,`, Örn is doubted over Páll Arnarson. With a blank, she's asked for the genitive.
- **A hyphen joins two names.** Anna-María Jónsdóttir conflicts with Anna María Jónsdóttir.
