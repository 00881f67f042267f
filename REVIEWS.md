# Reviews

## 2027-01-07, at eee6127

**Tried,** on the running server: standard sections, some 50 ways to write a price, names in several
scripts, and 2,000 generated sections. Also strangers and other consultants, bad input, repeated keys,
16 clones at once, a release racing an edit or a withdrawal, and a restart during a clone. The largest
proposals, with 10,000 names registered, cloned in under 9 s. Nothing panicked or lost data.

### Bugs, worst first

In each, the clone is for another client, and the section has no price and isn't standard.

**1. A detail that's a number is swapped inside other numbers, with no flag.** Oscorp has the details
`headcount` "400" and `discount` "15%". Lexcorp has "75" and "10%".

| Oscorp's section | Its clone for Lexcorp | The right answer |
|-|-|-|
| Your 400 staff serve 1,400 shops and 400,000 customers. | Your 75 staff serve 1,75 shops and 75,000 customers. | Your 75 staff serve 1,400 shops and 400,000 customers. |
| A 15% discount, if you sign by 15 March. | A 10% discount, if you sign by 10% March. | A 10% discount, if you sign by 15 March. |

Both clones had no flags, and were released. 400,000 isn't the detail 400, and a date isn't the detail
15%. NOTES.md lets a match ignore punctuation, which could justify a flag. But no owner would want an
unrelated figure changed in silence, and "75,000" looks right to the partner who reads it.

**2. A Japanese name with the long vowel ー is found in words that don't have it.** Register ソニー (Sony),
which allows no reuse, and Harbour.
- Sony's "ソニーの提案。パナソニックの事例。" was cloned for Harbour as "Harbourの提案。パナHarbourックの事例。",
  with no flags, and was released. パナソニック (Panasonic) should have stayed.
- A draft for Harbour says "パナソニックの事例". It got a `client_name` flag that found "ソニ", was among
  Sony's affected drafts, and its release got 409. It should have no flag, and be released.

Neither word has ソニー in it. NOTES.md says that each character of such a script is a word, and ー is a
letter, not punctuation. In the same way, the client ユニー turned ユニクロ into "Harbourクロ".

**3. A swap can take half of a pair of brackets.** The previous client is "Initech (UK)". Its "Initech (UK
and Ireland) will gain." was cloned as "Harbour and Ireland) will gain.", with no flags, and was released.
The right answer keeps both brackets, or leaves the name and flags it, since NOTES.md says that a swap
leaves a bracket that has no partner in the name.

### For the owner to decide

Each of these was seen. Most follow from a rule or a gap in README.md or NOTES.md.

1. **Should a standard section with no money in it lose its numbers?** "Founded in 1998 by Li Yuan, we
   have 250 staff and hold ISO 9001" lost all three to `[price]`, since "Yuan" makes it a section about
   fees. So do "We use CAD" and "we invoice in pounds". The ticket says "word for word", and the open
   question in NOTES.md only asks about real amounts, such as "£5m".
2. **Should an anonymous case study be searched for its client's details?** One said "Alice Abernathy ran
   Nemesis, for a fee of £48,000", which are the previous client's contact, programme and price. The
   clone had no flags, and was released.
3. **Should removing a case study's anonymous version stop the drafts that have it?** After a partner
   removed that version, an earlier clone still had no flags, and was released. A new clone dropped it.
4. **These prices travelled with no flag, and were released:** "Our day rate is 1,200", "95 US dollars",
   "95,- €", "Rs. 50,000" and "RMB 50,000". So did "2B USD", "2.5 Mio. EUR", "5 lakhs rupees" and "3億円",
   whose scales aren't known. README.md doesn't warn of unknown scales.
5. **Should "1.3M" be read as the previous client 3M?** With a price on the section, "Total fee 1.3M"
   became "Total fee 1.Harbour", and was released. In a standard section the fee stayed whole. As 3M
   allowed named reuse, its only flag was a `leftover_name`, and that was released too.
6. **Should a name be swapped without its sign, or leave its full stop behind?** For Canal+, "the Suez
   Canal" became "the Suez Harbour". For Vandelay Inc., "Vandelay Inc. CEO Jo" became "Harbour. CEO Jo".
   Neither had a flag.
7. **These names had no flag:** "W. H. Smith" for WH Smith, "Mueller" for Müller, "bbc.co.uk" for B.B.C.,
   "att.com" for AT&T, "NorthwindPortal", and "North-" and "wind" on two lines. Nor had the former name of
   someone who was renamed and then left.
8. **A partner who has left can still get back in.** Pat made the token of Lou, a partner, and it was
   used to make Lou another. Once Pat had left, that second token undid the dismissal.

## 2027-01-07, at 5132c8f

The code is as it was for the review above, so its bugs aren't repeated here.

**Tried,** on the running server: everyday English that resembles a name or an amount, accents and capitals
in other alphabets, and cloning there and back. Also nulls and odd stored text, paging, and another
proposal's part ids. Eleven callers edited, cloned, released and withdrew for 90 s, with no failure. Two
copies of the server raced on one name, one key, the limit of 100 parts and partners dismissing each other.
With database connections cut 113 times, each of 90 retried clones was stored once, and whole. Nothing
panicked or lost stored data.

### Bugs, worst first

Each clone is for Harbour, whose `first name` is Tom. No client allows reuse.

**1. Half of a word with an apostrophe is taken for a name or a detail.** These clones had no flags, and
were released:

| The previous client | Its section | The clone | The right answer |
|-|-|-|-|
| Has the `first name` Don | Dear Don, thanks. Don't worry about the data. | Dear Tom, thanks. Tom't worry about the data. | Dear Tom, thanks. Don't worry about the data. |
| Haven | Haven't you waited long enough? | Harbour't you waited long enough? | Unchanged |
| T-Mobile | Why T-Mobile's Portal Isn't Mobile Ready | Why Harbour's Portal Isn'Harbour Ready | Why Harbour's Portal Isn't Mobile Ready |

Once those clients are registered, other clients' drafts are blocked too. "We haven't seen the data." got a
`client_name` flag that found "haven". "Your site isn't mobile-friendly." got one that found "t mobile", and
was among T-Mobile's affected drafts. Each release got 409, which `accept` can't lift. Both should have no
flag, and be released.

README.md says that a name is found as whole words, and "Don't", "haven't" and "isn't" are each one word.
NOTES.md only says that a full stop ends a word.

**2. Initials with "&" are found in an ordinary word.** For the previous client H&S, "Hands-on training for
H&S." was cloned as "Harbour-on training for Harbour.", with no flags, and was released. It should be
"Hands-on training for Harbour."

With B&S registered, Harbour's "We will review salary bands." got a `client_name` flag that found "bands",
and its release got 409. It should have no flag. README.md says that a name that's all single letters is
found run together only in capitals, so that "It" isn't I.T.

**3. The first letter of the next word is blanked as a number's scale.**

| The source's section | The clone | The right answer |
|-|-|-|
| A £40,000 M&A review. | A £[price]&A review. | A £[price] M&A review. |
| We will run the £2m M&S programme. (M&S is the previous client's alias.) | We will run the £[price]&S programme. | We will run the £[price] Harbour programme. |
| Day rates: £900 K. Patel, £800 M. Jones | Day rates: £[price]. Patel, £[price]. Jones | Day rates: £[price] K. Patel, £[price] M. Jones |
| We have advised on 12 M&A deals. (The section has a price.) | We have advised on [price]&A deals. | Unchanged |

README.md blanks numbers, and none of these letters is part of one. The rule for fees spares 12, which has
two digits and no scale. A standard section lost its M in the same way. Each clone had a `blank` flag, but
nothing says that more than a price went, or that "&S" is what's left of the previous client's name.

### For the owner to decide

Each of these was seen.

1. **Should a rate card under "£000" or "Year 1 £" travel?** With no `price` on the section, "Fees (£000)"
   became "Fees (£[price])", and the 480 and 1,250 below it stayed. Once the 000 was typed back, the clone
   was released. The columns "Year 1 £ | Year 2 £" kept their 48,000 and 12,000 too. That follows the rule
   for fees, as each £ has a number beside it. Under "£'000" the figures are blanked. "48 kEUR" and
   "1.2 MEUR" travelled with no flag.
2. **Should the previous client's name be swapped inside a staff name?** For the client Ford, "Emma Ford will
   lead" became "Emma Harbour will lead", and was released with no flag. She's on the staff. Only a detail
   is left alone there.
3. **Should a shortened address be flagged?** Northwind's is "12 Northwind Way, Leeds LS1 4AP". Without its
   postcode, it became "12 Harbour Way, Leeds", and was released with no flag.
4. **Should a clone for the same client flag that client's former details?** After its contact had changed,
   a new clone still said "Dear Ann Lee", and was released with no flag.
5. **Should a space be allowed between a name's letter and its digit?** For the client A1, "A 1-day
   workshop" became "Harbour-day workshop", with no flag. "We propose a 1-day workshop." blocked another
   client's release.
6. **Should a date or a term after a price be read as the end of a range?** "£4,000 to 31 March" became
   "£[price] March", and "£5,000 - 30 days after signing" became "£[price] days after signing".
7. **Should a swap mend a possessive?** For Harbour, "Barclays' staff" became "Harbour' staff". For
   Sainsbury's, "Northwind's staff" became "Sainsbury's's staff". Neither had a flag.
8. **These names had no flag, and were released:** Acme Bank in a link's "Acme%20Bank", `Procter &amp; Gamble`,
   the Russian "Газпрома" for Газпром, and Aramco with an Arabic prefix, as "لأرامكو" for أرامكو.
