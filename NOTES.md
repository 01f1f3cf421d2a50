# Notes

## Open questions
None.

## Rules that always hold
1. An exclusive license never overlaps another in the same career in picture, region, use and year all at once, whichever was signed first. A refusal names each earlier contract that's in the way, and exactly what it shares with the deal.
2. A trainee can't see or answer an offer, on the page or in a mail, until they've settled all those before it. In a class, it also has to have been released to their career's class.
3. A trainee never sees a client's hidden needs, on the page or in a mail, beyond what the mentor chooses to write in a pitch, a lesson or a note. That holds after their career ends too.
4. Only a trainee makes the moves in their own career. Nobody can undo or change a signed deal or any other answer, even a counter that was turned down, or take away an offer that a trainee has reached.
5. A new contract has its offer's picture and exclusivity, terms within the offer's that meet its client's needs, and the fee for those terms. That's at least $1, and never more than was offered. Old contracts aren't compared with their offers, and some are for $0.
6. Only its mentor changes a series, and its pictures and offers are fixed once anyone has begun it. The one exception is that an admin may close an open series, which changes nothing else.
7. A series has every offer that it lists and every picture that those ask for, a career is within its class's release, and a release has its series and its class. The server refuses to start on saved data that breaks this, or that has an overlap.
8. Apart from an admin set up at the server's start, nobody gets an account unless a mentor or an admin invited them. Every address that's accepted for an invitation can be typed to sign in to that account, and to no other.
9. Only a member of a class that has been given a series for classes can begin it, and the career belongs to that class for good.
10. Only its mentor sees or changes a class's list, gives it a series or releases an offer to it. The one exception is that withdrawing an invitation takes it off every class.
11. A release sends mail only once it has been saved, with "Email the class" ticked, and only to trainees with a career in that class and series. Mail, sent or lost, never holds up or changes a release or a career.
12. A trainee never sees another's address. Only a series' mentor sees whose mail was lost.

## Other rules

### Who may see and do what
- **A visitor** can sign in, follow an invitation and reset a password, and sees nothing else. The sign-in screen says to ask a mentor, and a request to join is refused with "You need an invitation to join."
- **A trainee** sees the open series that are for everyone or have been given to a class of theirs, and has one career in each. Any other series for classes is as though it didn't exist. They're told how many offers a series has, which pictures, their career's class, and their mentor's note to them. Once they've finished, they see the name, income and share of rights kept of the others who have finished. In a series for classes, that's only those in their career's class.
- **A mentor** sees every career in their own series, and in another mentor's is a trainee like any other. They can rehearse their own, which saves nothing and never waits, but can't have a career in it. Mentors are trusted: they have no quota, see everyone's name and address, and can invite trainees and disable any of them.
- A mentor who is made a trainee can no longer see inside their series and classes or change them, and still can't play them.
- **An admin** is a mentor who also gives out the roles. "Make admin" asks first, naming the person and warning that they could then demote you.
- An admin sees the card of every open series, so as to close it, but nothing more of anyone's series, class or career, and can begin one for classes only as a member. Closing asks first, naming the series. Closing a closed one changes nothing, and a draft is refused as though it didn't exist.
- Inviting someone again gives them the role that the form shows. Only an admin can do that to an invited mentor.
- Anyone can change their own name, which needn't be unique and may have an @. So a mentor sees each trainee's address with their name, in the Trainees table, whose search finds it, and on their career.

### The game
- There are six regions, six uses and ten years. A license runs for consecutive years. A right is one region, for one use, for one year.
- Licenses that aren't exclusive may overlap each other. A deal binds only its own career, even where two series have the same picture.
- A counter leaves out at least one region, use or year, and keeps at least one of each. It pays half of the fee, plus the other half in proportion to the rights that are granted, rounded down to a dollar, but at least $1.
- A client's needs are regions and uses that they must have, a least number of years, and a latest year to start. The offer as it's written always meets them.
- A counter that meets the needs is signed at once. If it misses, the client says no, and not why. Each hears one to three counters, as the mentor chooses, and walks away after saying no to the last. The number that are left is shown above the button that sends one.
- A blocked offer can be declined, or countered with terms that avoid the overlap. A counter that's refused for an overlap doesn't reach the client, and doesn't count as one that they've heard.
- A trainee still holds a right unless they've licensed it exclusively. The share that's held is rounded down.
- An offer counts as blocked if it overlapped an earlier contract and wasn't signed. Its whole fee is then counted once in the fees blocked, and against each contract that was in its way.
- On a narrow screen, a compact rights map stays in view above a counter's regions, uses and years, with each use's whole name.
- The standings never scroll sideways. A classmate's long name is cut short, and the reader's own wraps.

### Writing a series
- A series has up to 8 pictures and 30 offers. An offer's fee is from $1 to $1,000,000, in whole dollars.
- A series is a draft, open or closed. Only its mentor sees a draft, and only a draft can be edited or deleted. It needs an offer to open, and can go back to being a draft until someone begins it. After that, its mentor can edit a copy, whose title ends in " (copy)" if that fits in 80 characters.
- Closing a series stops new careers. Those who have begun can finish, and its mentor can still release offers, or reopen it.
- A picture can't be removed while an offer asks for it, and no two in a series have the same title. Case, extra spaces and invisible characters don't make a title different.
- In an offer's form, a need has a box only while the offer asks for its region or use, and comes back with that until the form is saved. What's saved is just the needs whose boxes show as ticked, even if another tab took a region or use away.

### Addresses
- An address may be in any alphabet, and is one account whether it's pasted, typed under People, or typed to sign in or reset a password. Case, spaces at its ends, how an accent is encoded, and a domain's xn-- form make no difference. straße.de and strasse.de are two domains, and so are ελλάς.gr and ελλάσ.gr.
- An address that no relay could be sent, such as u@-x.com or p%q@example.com, is refused as any bad address is. An account that already has one can still sign in.
- If an address is ASCII before its @, mentors see its domain in the xn-- form.
- If an earlier release gave one address two accounts, it means the one that's enabled and has been accepted. If both are, each keeps the spelling that People shows.

### Classes
- A class has a name of up to 60 characters, which needn't be unique, and up to 100 members. Someone may be in several.
- A pasted line is split at its last comma or tab. Spaces and tabs at its ends don't count. Blank lines and repeated addresses are skipped, however they're spelled.
- An existing account is added as it is, with no mail, even if it's a mentor's, is disabled or is still only invited. A new address is invited as a trainee. To send a new link, invite them again under People.
- A line is bad unless it has a name of up to 100 characters, an address and no other @, even if that address is repeated or has an account. A bad line, the mentor's own address or a 101st member refuses the whole paste, naming the first such line. Blank lines count in that number. Nothing is saved or mailed, and the text stays.
- Removing a member stops them beginning anything through that class. Their careers stay in it, at its pace.
- A class can be deleted, after a question, until it has a career in any series. Its members keep their accounts.
- A new series is for everyone, and never waits. Making a series for classes into one for everyone asks first, and takes it back from its classes. A copy keeps the choice, with no classes.
- A mentor gives a series for classes to any of their own, whether it's a draft, open or closed. It can be taken back until that class has a career in it. If it's given again, it starts at offer 1, and counts as given last.
- If several of a trainee's classes have the series, their career begins in the one that was given it first. A release doesn't change that order.

### Pace
- A class starts with offer 1 released. Its mentor can release more once the series is out of draft, after a question. Becoming a draft again puts every class back to 1.
- A release can be lowered, as far as the last offer that someone in the class has reached. A trainee reaches an offer as soon as it's released and they've settled those before it, whether or not they've looked.
- A trainee who has settled all that's released, with more to come, sees "Waiting for your mentor to release offer 4.", and any answer is refused in those words. They keep their figures, maps and history, and get no lessons and no standings. The offer appears without a reload.
- A mentor sees a series' trainees and "How each offer went" for one class or all. A class's list of those who haven't begun marks any who are still only invited, and leaves out any who began in another class. If it's empty, it says "Every member has begun.", or "This class has no members."
- The back link from a trainee's career returns to the class that was chosen, or to "All classes" if none was.

### Mail about a release
- "Email the class" starts unticked each time. A lowering has no such box. A request that asks for mail where there's no box, or that releases nothing new, takes effect and mails nobody.
- Each trainee gets one mail, however many offers are released. That includes someone since removed from the class, but not an account that's disabled, at the release or by the time that its mail is sent. The mentor is told how many are being emailed, even if that's nobody.
- A mail goes to one address, and names no other trainee. It names the mentor, the series, the class and the numbers of the released offers, and gives the client, the picture and the fee of the offer that its trainee is on. All of that is as it was at the release, however late the mail is sent.
- A mail that's given up on is logged, and isn't tried again. Its trainee's name and address appear under "Couldn't be emailed:" without a reload, and outlast a restart. They stay there even if the trainee is disabled or removed from the class, or a later release has no mail.
- A delayed mail that's given up on after a later one was taken lists nobody. A mail that isn't sent because its account is disabled neither lists anyone nor takes them off.
