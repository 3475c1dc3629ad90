# Reviews

## January 9, 2027, of commit 4c81b7c

### What was tried

All of it was done on the released site, in Chromium, on that day.

- 150 generated books, against a separate model written from README.md. They had canceled, unfinished and unrecorded Sundays, trips, requests, and calls at the edge of each rest. Who is listed, the caller and the housemate's number all agreed. They were too short to have seasons, which were tried by hand, over three to ten years.
- Ties between names with accents, capitals and punctuation, odd phone numbers and addresses, two-digit years, Back with a form open, double clicks, and two Undos at once.
- Copies that were cut short, empty or edited, a full browser, and saved books that can't be read.
- Two devices, with requests, removals, moves, a wrong clock and a late copy.
- 500 people, five years and 2,000 calls. Each screen opened in under a second.

### Bugs, worst first

**1. A friend who comes for the same seven weeks each year is listed for their usual absence.**
- Input: five years of finished Sundays. Sue came every Sunday from January 10 through February 28 in each of 2022 to 2026, and on no others. Today is January 9, 2027, the day before she's due.
- Right: she's away for the season, and isn't listed. SPEC.md notices an absence "only when it is unusual for that person". README.md says that the weeks two long spells share make a season, whose absences don't count, and gives no longest season.
- Seen: she has a card, which says that she's away "from about March to December", and "has missed 3 meetings since, outside their season away". If she stays through March each year, she isn't listed.

**2. A second book that can't be read goes out of reach after one tick.**
- Input: cut the last five characters off the saved book, "First", and reload. Open a copy, "Second", in its place, and leave the notice about First alone. Cut Second short in the same way, reload, and tick someone in the sample.
- Right: both can be downloaded. README.md says that a book that can't be read is offered "until it's erased on purpose".
- Seen: before the tick, "Download what was saved" gives Second. After it, it gives only First. After "Erase it" the notice goes, and Second is never offered, though its names and notes are still in the browser's storage.

**3. Once a large book can't be read, nothing can be saved again.**
- Input: a book of 500 people and five years, which takes 2.8 MB, as in README.md. Cut its saved text short, reload, download it, and replace the sample with a sound copy.
- Right: the copy opens and is kept, as README.md says of a mended file. Failing that, the page lets the unreadable one be erased to make room.
- Seen: it says both "The copy is open." and "Your changes couldn't be saved on this device.", and a reload shows the sample again. Starting a new book fails in the same way, and there's no "Erase it", so the page has no way out. At 2.4 MB the copy is kept.

**4. A double click on one trip's × removes two trips.**
- Input: Gil came weekly until November 29. He has travel from December 1 to January 5, and from March 1 to 9. On his page, double-click the × of the March trip.
- Right: only March's goes, just as a double click on a call's × removes only that call.
- Seen: both go, and he's listed for five Sundays of announced travel. There are two notices with Undo, but neither says which trip it's for.

**5. A shared card garbles or confuses some names.**
- Input: households in which both are missed: Maria de la Cruz and José de la Cruz; Ann van Dyke and Tom van Dyke; and John Smith Sr. and John Smith Jr., each with his own number.
- Right: "Maria and José de la Cruz", or both names whole. Each reason and number says whose it is.
- Seen: the headings are "Maria de la and José de la Cruz" and "Ann van and Tom van Dyke". On the Smiths' card, both reasons and their numbers are labeled just "John:". Mary Ann and Mary Beth Reed are both "Mary:".

### For the owner to decide

Each of these was seen. README.md allows it or says nothing of it, but it could hurt someone.

1. **Adding someone again loses their request, with no warning.** Gil asks for no contact, and the book is replaced by a copy from before he was added. The dialog warns then, and the book still remembers his request and his name. But if he's later added by hand, the form says nothing, and he can be listed. The same happens if he's removed and added again. Should the form warn, at least where the name is remembered?
2. **The number of someone who asked for no contact can still be offered.** Ann asks, and she and Ben both have 555-0101. Gil's card and page say "Try Ben Hartman, who lives there: 555-0101". One number for a whole home is common, by the ticket. Should that number be passed over?
3. **Two keepers who both note that a couple live together split them.** One device moves Ann in with Gil, and the other moves Gil in with Ann. Each then has one card for them. After an exchange, both have them living apart, on two cards, and the dialog says only "1 friend to change". Should they stay together?
4. **A move can take a missed friend off the list, though nobody called their home.** Record a talk with Ann, who lives alone, and then move her in with Gil, who is listed. He's "Recently called" for six weeks. Should a call rest only those who lived there at the time?
5. **A late copy deletes someone who was kept, unless they're kept again.** Both devices keep Gil after a removal. Combining a copy from before that offers to keep him, but the box starts empty, so just pressing Combine erases him and his 15 Sundays. Should a keeping be remembered?
6. **An asker who was renamed in an older book is listed after combining.** This book has Gil Hart's request, and a copy from before identities has him as Gil Hartman. Combining adds him as a second person, and lists him. The dialog's warning about his request is only under "If you replace the book". Should combining warn too?
7. **A device whose clock is ahead undoes a later correction.** With one an hour ahead, its number for Ann replaced the newer one, and was offered on Gil's card. The dialog said only "1 friend to change". Should it say what will change?
8. **A newcomer with two long gaps can be gone for over a year unnoticed.** With two gaps of 30 meetings among seven visits, it takes 63 absences. Someone who came just twice is never listed. Is that still acceptable?
