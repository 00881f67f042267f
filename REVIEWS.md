# Reviews

## 2027-01-07, at eee6127

**Tried,** on the running server: standard sections, some 50 ways to write a price, names in several
scripts, and 2,000 generated sections. Also strangers and other consultants, bad input, repeated keys,
16 clones at once, a release racing an edit or a withdrawal, and a restart during a clone. The largest
proposals, with 10,000 names registered, cloned in under 9 s. Nothing panicked or lost data.

### Bugs, worst first

In each, the clone is for another client, and the section has no price and isn't standard.

**1. A detail that's a number is swapped inside other numbers, with no flag.** Oscorp has the details
`headcount` "400" and `discount` "15%". Lexcorp has "75" and "10%".

| Oscorp's section | Its clone for Lexcorp | The right answer |
|-|-|-|
| Your 400 staff serve 1,400 shops and 400,000 customers. | Your 75 staff serve 1,75 shops and 75,000 customers. | Your 75 staff serve 1,400 shops and 400,000 customers. |
| A 15% discount, if you sign by 15 March. | A 10% discount, if you sign by 10% March. | A 10% discount, if you sign by 15 March. |

Both clones had no flags, and were released. 400,000 isn't the detail 400, and a date isn't the detail
15%. NOTES.md lets a match ignore punctuation, which could justify a flag. But no owner would want an
unrelated figure changed in silence, and "75,000" looks right to the partner who reads it.

**2. A Japanese name with the long vowel ー is found in words that don't have it.** Register ソニー (Sony),
which allows no reuse, and Harbour.
- Sony's "ソニーの提案。パナソニックの事例。" was cloned for Harbour as "Harbourの提案。パナHarbourックの事例。",
  with no flags, and was released. パナソニック (Panasonic) should have stayed.
- A draft for Harbour says "パナソニックの事例". It got a `client_name` flag that found "ソニ", was among
  Sony's affected drafts, and its release got 409. It should have no flag, and be released.

Neither word has ソニー in it. NOTES.md says that each character of such a script is a word, and ー is a
letter, not punctuation. In the same way, the client ユニー turned ユニクロ into "Harbourクロ".

**3. A swap can take half of a pair of brackets.** The previous client is "Initech (UK)". Its "Initech (UK
and Ireland) will gain." was cloned as "Harbour and Ireland) will gain.", with no flags, and was released.
The right answer keeps both brackets, or leaves the name and flags it, since NOTES.md says that a swap
leaves a bracket that has no partner in the name.

### For the owner to decide

Each of these was seen. Most follow from a rule or a gap in README.md or NOTES.md.

1. **Should a standard section with no money in it lose its numbers?** "Founded in 1998 by Li Yuan, we
   have 250 staff and hold ISO 9001" lost all three to `[price]`, since "Yuan" makes it a section about
   fees. So do "We use CAD" and "we invoice in pounds". The ticket says "word for word", and the open
   question in NOTES.md only asks about real amounts, such as "£5m".
2. **Should an anonymous case study be searched for its client's details?** One said "Alice Abernathy ran
   Nemesis, for a fee of £48,000", which are the previous client's contact, programme and price. The
   clone had no flags, and was released.
3. **Should removing a case study's anonymous version stop the drafts that have it?** After a partner
   removed that version, an earlier clone still had no flags, and was released. A new clone dropped it.
4. **These prices travelled with no flag, and were released:** "Our day rate is 1,200", "95 US dollars",
   "95,- €", "Rs. 50,000" and "RMB 50,000". So did "2B USD", "2.5 Mio. EUR", "5 lakhs rupees" and "3億円",
   whose scales aren't known. README.md doesn't warn of unknown scales.
5. **Should "1.3M" be read as the previous client 3M?** With a price on the section, "Total fee 1.3M"
   became "Total fee 1.Harbour", and was released. In a standard section the fee stayed whole. As 3M
   allowed named reuse, its only flag was a `leftover_name`, and that was released too.
6. **Should a name be swapped without its sign, or leave its full stop behind?** For Canal+, "the Suez
   Canal" became "the Suez Harbour". For Vandelay Inc., "Vandelay Inc. CEO Jo" became "Harbour. CEO Jo".
   Neither had a flag.
7. **These names had no flag:** "W. H. Smith" for WH Smith, "Mueller" for Müller, "bbc.co.uk" for B.B.C.,
   "att.com" for AT&T, "NorthwindPortal", and "North-" and "wind" on two lines. Nor had the former name of
   someone who was renamed and then left.
8. **A partner who has left can still get back in.** Pat made the token of Lou, a partner, and it was
   used to make Lou another. Once Pat had left, that second token undid the dismissal.
