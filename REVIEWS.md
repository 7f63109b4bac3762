# Reviews

## 2027-01-08, of cb43449
All of this was seen in the built program, with the default tolerance. Rows are given without their headers: `name,genitive,variants`, `id,name,father,mother` and `year,household,name,age,entry`.

### What I tried
- **Names:** middle names that are shortened, listed or end like a patronymic, accents in both Unicode forms, case, and an editor's marks in each place. Bugs 1 to 4 are from these.
- **Splits:** 20,000 drawn entries, half with middle names, against a checker of my own. It found no wrong or missed split or conflict, no lost sighting and no two groups that could be joined.
- **Parents and rulings:** the edges of a father's age, a loop with a confirmed link, a slip with another middle name, stale rulings, and the extremes of year, age and tolerance. All were right.
- **Files:** empty, cut short, pasted in twice, with a byte-order mark, tabs, CR LF, bare CRs or control characters, through a link or a pipe, the report as input, and a full disk. Each was read rightly or refused. Ditto marks gave bug 5.
- **Size:** a loop of 200,000 ancestors takes 1.4 s. One entry that fuses 100 men with uneven ages takes 1 s, and 300 take 29 s, which is far beyond one farm.

### Bugs, worst first
**1. Listing a short form as a variant makes it conflict as a middle name, and the real father is doubted.**

    names      Einar,Einars,
               Halldór,Halldórs,Halld.
    register   F,Einar Pálsson,,
               A,Jón Halldór Einarsson,F,
    census     1850,Hóll,Jón Halldór Einarsson,30,A
               1855,Hóll,Jón Halld. Einarsson,35,A

- Right: nothing to report. SPEC.md says that listed variants never conflict, "Halld." is also the start of Halldór, and Einarsson is from the father's listed genitive (rules 3 and 6).
- Got: "Census lines 2 and 3 have names that aren't listed as variants", line 3 isn't the register's name, and Einar is a doubtful father. With "Halld." taken out of the names file, there's nothing to report.
- With `Jóhannes,Jóhannesar,Jóhs.`, Jón Jóhs. Einarsson conflicts with Jón Jóhannes Einarsson in the same way.

**2. The same listing hides a wrong father and a conflict, without a word.**

    names      Hallur,Halls,
               Halldór,Halldórs,Halld.
    register   F,Halldór Pálsson,,
               A,Jón Hallsson,F,
    census     1850,Hóll,Jón Hallsson,30,A
               1855,Hóll,Jón Halldórsson,35,A

- Right: Halldór is a doubtful father, and the two lines conflict. Halls is only Hallur's genitive (rule 8), and what she listed is a short form of a first name.
- Got: nothing to report, and exit code 0. With "Halld." taken out, both are reported.

**3. A middle name is taken for the patronymic even when the real one is from a listed name.** Each case has `Einar,Einars,` and one more row in the names file. The two names are one entry's, aged 30 in 1850 and 35 in 1855.

| Also listed | One name | The other |
|-|-|-|
| `Samson,Samsonar,` | Páll Samson Einarsson | Páll S. Einarsson, or Páll Einarsson |
| `Stefán,Stefáns,Stephen` | Ólafur Stephensen Einarsson | Ólafur S. Einarsson |
| `Hallur,Halls,` | Jón Halldór Einarsson | Jón Halld. Einarsson |
| `Steinn,Steins,` | Jón Steindór Einarsson | Jón Steind. Einarsson |

- Right: they agree. A middle name never conflicts with its initial, its start or a name that has none (the ticket, and rule 12). README.md's limit on such words is only for a real patronymic that isn't from a listed name, or is found on a second reading.
- Got: each pair "have names that aren't listed as variants". With Samson listed, a father Einar is doubted over Páll Samson Einarsson, and the real conflict with Páll Samson Jónsson is missed.
- With `Sigurður,Sigurðar,Sivert`, Guðrún Sivertsen Einarsdóttir is doubted as a mother for her sex, and her father Einar is doubted too. README.md says that a -sen counts only "if the name has no other" patronymic.
- NOTES.md's "the first that comes from a listed name" does describe this choice of word, so that line is at odds with rule 12 and with README.md.

**4. A mark with spaces around it counts as a word of the name.**

    names      Einar,Einars,
    register   F,Einar Pálsson,,
               A,Anna Einarsdóttir,F,
    census     1850,Hóll,Anna Einars (?) dóttir,30,A

- Right: nothing to report, as with "Anna Einars(?) dóttir". NOTES.md says that punctuation in a name is ignored.
- Got: the name isn't the register's, and Einar is a doubtful father.
- "Anna Einars - dóttir", "† Anna Einarsdóttir" and "? Anna Einarsdóttir" also conflict with Anna Einarsdóttir.

**5. Some quote marks aren't refused as a ditto mark, so people from two farms share a household.**

    names      Jón,Jóns,
    register   F,Jón Pálsson,,
               C,Páll Jónsson,F,
    census     1850,Hóll,Anna Briem,40,
               1850,’’,Páll Jónsson,5,C
               1850,Nes,Þóra Briem,40,
               1850,’’,Jón Einarsson,40,

- Right: the run stops at line 3, as it does for `”`. NOTES.md says so of any household that has a quote mark and no letter or digit.
- Got: Páll, of Hóll, "lives with a likelier" father, who is at Nes. The same goes for `‘‘`, `‚‚` and `«`, and for a household that's only a space of no width.

### For the owner to decide
These follow the rules as they're written, but could hurt. I tried each.

Passed over without a word:
- **An ending that isn't read switches off two checks.** A father Einar passes for Anna Jónsdtr., and Anna Sigríður Jónsdtr. agrees with Anna María Jónsdóttir. So does Anna Sigríður Einarsd with Anna María Einarsdóttir, until Einar is listed.
- **A final s never tells two last names apart.** So Páll Lárusson fits a mother Lára, and Páll Maríusson a mother María, even with Lárus and Maríus listed. His recorded father Jón then isn't doubted.
- **A last name never counts against a mother.** Páll Helguson, 5, has the recorded mother Guðrún and no father, and lives with Helga, 30. Nothing is reported.
- **A short row between two quote marks is lost,** though it's only one cell short. Its age would have split the entry, but the exit code was 0.
- **A `twice` ruling** on two lines at Hóll also ends their conflict with a third at Nes.

Reported, but misleading:
- **Middle names can give a split one person too many.** Take Anna Jónsdóttir (21 in 1835), Anna María (25 in 1840, and 28 in 1845) and Anna Sigríður (34 in 1850), in four households. The report has "probably 3 people" and parts the two Anna Marías, though two people fit. That happened in 63 of 7,011 drawn splits with middle names, and none of 6,954 without.
- **An illegible patronymic is joined to the middle name.** "Anna María [?]dóttir" conflicts with Anna María Einarsdóttir, and her father Einar is doubted. "Anna [?]dóttir" agrees with Anna Einarsdóttir.
- **A third initial is joined to it too,** if the name is read again. With Páll listed, Jón Páll S. Einars son conflicts with Jón Páll Einarsson.
- **A period after s or d.** "Anna Jóns.dóttir" conflicts with Anna Jónsdóttir, and a mother "Anna Jóns. dóttir" is doubted for her sex.
- **The ditto mark `-//-`** is taken as a label, with the result in bug 5.
- **README.md's other limits** and the open question on "Th." each give the false doubt, offer or conflict that they describe.
