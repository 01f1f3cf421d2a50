# Notes

## Open questions
- **Should a mail that the relay keeps refusing ever be given up on?** The ticket lists mail that's given up on, and doesn't change which that is. The mail library gives up on a refusal of the address or the message, which covers the ticket's three as answers to a recipient. It takes others for a setting or a limit, such as a wrong password, `554 5.7.1`, or `552 5.2.2` once the whole message has been sent. Those are still tried for ever, so they count as delayed and list nobody.
- **Is a trainee listed if a delayed mail is given up on after a later one was taken?** They aren't, since the later mail has told them where they are.

## Rules that always hold
1. An exclusive license never overlaps another in the same career in picture, region, use and year all at once, whichever was signed first.
2. A refusal names the exact overlap: each earlier contract, and the picture, regions, uses and years that it shares with the deal.
3. A trainee meets the offers in order, and can't see one before they've settled all those before it.
4. A trainee never sees a client's hidden needs, beyond what the mentor chooses to write in a pitch, a lesson or a note. That holds after their career ends too.
5. Nobody can undo or change a signed deal, or any other answer, even a counter that was turned down. That includes the mentor and the admins.
6. A counter asks for nothing that the client didn't. Every new contract pays at least $1, and never more than the client offered.
7. Only a trainee makes the moves in their own career.
8. Only its mentor changes a series, and its pictures and offers are fixed once anyone has begun it. The one exception is that an admin may close an open series, which changes nothing else in it, and no career.
9. A new contract has its offer's picture and exclusivity, terms that meet its client's needs, and the fee for those terms. Old contracts aren't compared with their offers.
10. A series has every offer that it lists, and every picture that those ask for.
11. The server refuses to start on saved data that breaks rule 1 or rule 10, or that has a career outside its class's release, or a release without its series or its class.
12. Apart from an admin set up at the server's start, nobody gets an account unless a mentor or an admin invited them.
13. Nobody sees or answers an offer that hasn't been released to their career's class.
14. Only a member of a class that has been given a series for classes can begin it, and the career belongs to that class for good.
15. Nothing done to a class or a release changes an answer, or takes away an offer that a trainee has reached.
16. Only its mentor sees or changes a class's list, gives it a series or releases an offer to it. The one exception is that withdrawing an invitation takes it off every class.
17. A release sends mail only once it has been saved, with "Email the class" ticked, and only to trainees with a career in that class and series. Rules 3, 4 and 13 hold for that mail too.
18. Mail, sent or lost, never holds up or changes a release or a career.
19. Every address that's accepted for an invitation can be typed to sign in to that account, and to no other.
20. A trainee never sees another's address, or whose mail was lost. Only a series' mentor sees the second.

## Who may see and do what
- **A visitor** can sign in, follow an invitation and reset a password, and sees nothing else. The sign-in screen says to ask a mentor, and a request to join is refused with "You need an invitation to join."
- **A trainee** sees the open series that are for everyone or have been given to a class of theirs, and has one career in each. Any other series for classes is as though it didn't exist. They see their own income, rights, contracts and blocked offers, their career's class, and their mentor's note to them. Once they've finished, they see the lessons, and the name, income and share of rights kept of the others who have finished. In a series for classes, that's only those in their career's class.
- **A mentor** writes series, makes classes, and sees every career in their own series. In another mentor's series they're a trainee like any other. They can rehearse their own, which saves nothing, but can't have a career in it. Mentors are trusted: they have no quota, see everyone's name and email address, and can invite trainees and disable any of them.
- **An admin** is a mentor who also gives out the roles, and can close any open series. For that they see the card of a series for classes, which they can only begin as a member. That shows them nothing more of anyone's series, class or career. "Make admin" asks first, naming the person and warning that they could then demote you.

## Other rules
- There are six regions, six uses and ten years. A license runs for consecutive years.
- Licenses that aren't exclusive may overlap each other. A deal binds only its own career, even where two series have the same picture.
- A counter leaves out at least one region, use or year, and keeps at least one of each. It can't change the picture or the exclusivity.
- A client's needs are regions and uses that they must have, a least number of years, and a latest year to start. The offer as it's written always meets them.
- In an offer's form, a need has a box only while the offer asks for its region or use, and comes back with that until the form is saved. What's saved is just the needs whose boxes show as ticked, even if another tab took a region or use away.
- A counter pays half of the fee, plus the other half in proportion to the rights that are granted, rounded down to a dollar, but at least $1. A right is one region, for one use, for one year. Contracts that were already signed for $0 stay so.
- A counter that meets the needs is signed at once. If it misses, the client says no, and not why. Each hears one to three counters, as the mentor chooses, and walks away after saying no to the last.
- The number of counters left is shown above the button that sends one.
- On a narrow screen, a compact rights map stays in view above a counter's regions, uses and years, with each use's whole name.
- A blocked offer can't be accepted, but it can be declined, or countered with terms that avoid the overlap. A counter that's refused for an overlap doesn't reach the client, and doesn't count as one that they've heard.
- A trainee still holds a right unless they've licensed it exclusively. The share that's held is rounded down.
- An offer counts as blocked if it overlapped an earlier contract and wasn't signed. Its whole fee is then counted once in the fees blocked, and against each contract that was in its way.
- A trainee is told how many offers a series has, and which pictures.
- A series has up to 8 pictures and 30 offers. An offer's fee is from $1 to $1,000,000, in whole dollars.
- A series is a draft, open or closed. Only its mentor sees a draft, and only a draft can be edited or deleted. It needs an offer to open, and can go back to being a draft until someone begins it. After that, its mentor can edit a copy.
- Closing a series stops new careers. Those who have begun can finish, and its mentor can reopen it.
- An admin closes a series from its card, after a question that names it. Closing a closed one changes nothing, and a draft is refused as though it didn't exist.
- A picture can't be removed while an offer asks for it, and no two in a series have the same title. Case, extra spaces and invisible characters don't make a title different.
- A mentor who is made a trainee can no longer see inside their series and classes or change them, and still can't play them.
- The standings never scroll sideways. A classmate's long name is cut short, and the reader's own wraps.
- Anyone can change their own name, and names needn't be unique. So a mentor sees each trainee's address with their name, in the Trainees table, whose search finds it, and on their career.
- Inviting someone again gives them the role that the form shows.
- A reload may empty an offer that hasn't been saved.
- The app doesn't guess whether two invited addresses are one person, or whether someone knows a series from the sample or a copy.

### Addresses
- An address may be in any alphabet, and is one account whether it's pasted, typed under People, or typed to sign in or reset a password. Case, spaces at its ends, how an accent is encoded, and a domain's xn-- form make no difference. straße.de and strasse.de are two domains, and so are ελλάς.gr and ελλάσ.gr.
- An address that no relay could be sent, such as u@-x.com or p%q@example.com, is refused as any bad address is. An account that already has one can still sign in.
- If an address is ASCII before its @, mentors see its domain in the xn-- form.
- If an earlier release gave one address two accounts, it means the one that's enabled and has been accepted. If both are, each keeps the spelling that People shows.

### Classes
- A class has a name of up to 60 characters, which needn't be unique, and up to 100 members. Someone may be in several.
- Members are added by pasting lines, each a name and then an address, split at the last comma or tab. Spaces and tabs at the ends of a line don't count. Blank lines and repeated addresses are skipped, however they're spelled.
- A name that's already saved, or is entered anywhere else, may have an @.
- An existing account is added as it is, with no mail, even if it's a mentor's, is disabled or is still only invited. A new address is invited as a trainee. To send a new link, invite them again under People.
- A line is bad unless it has a name of up to 100 characters, an address and no other @, even if that address is repeated or has an account. A bad line, the mentor's own address or a 101st member refuses the whole paste, naming the first such line. Blank lines count in that number. Nothing is saved or mailed, and the text stays.
- Removing a member stops them beginning anything through that class. Their careers stay in it, at its pace.
- A class can be deleted, after a question, until it has a career in any series. Its members keep their accounts.

### Who may play
- A series is for everyone, as a new one is, or for classes. Its mentor can switch until someone begins it. Making it one for everyone asks first, and takes it back from its classes. A copy keeps the choice, with no classes.
- A mentor gives a series for classes to any of their own, whether it's a draft, open or closed. It can be taken back until that class has a career in it. If it's given again, it starts at offer 1, and counts as given last.
- If several of a trainee's classes have the series, their career begins in the one that was given it first.

### Pace
- Each class has a series released up to some offer, at first offer 1. Once it's out of draft, its mentor can release the next, up to any offer, or all, after a question. Becoming a draft again puts every class back to 1.
- A release can be lowered, but never below an offer that someone in the class has reached. A trainee reaches an offer as soon as it's released and they've settled those before it, whether or not they've looked.
- A trainee who has settled all that's released, with more to come, sees "Waiting for your mentor to release offer 4.", and any answer is refused in those words. They keep their figures, maps and history, and get no lessons and no standings. The offer appears without a reload.
- Closing a series releases nothing, and its mentor can still release offers. If the mentor leaves, the class waits. A series for everyone, and a rehearsal, never wait.
- A mentor sees a series' trainees and "How each offer went" for one class or all. For one, they also see how many are waiting, and which members haven't begun or are still only invited. A member who began in another class has begun. If there are none, it says "Every member has begun.", or "This class has no members."
- The back link from a trainee's career returns to the class that was chosen, or to "All classes" if none was.

### Mail about a release
- The question before a release has a checkbox, "Email the class", which starts unticked each time. A lowering has none, and nor does a site that can't send email. A request that asks for mail anyway, or that releases nothing new, takes effect and mails nobody.
- Each trainee with a career in that class and series gets one mail, however many offers are released. That includes someone since removed from the class, but not an account that's disabled, at the release or by the time that its mail is sent.
- The mentor is then told how many are being emailed, even if that's nobody.
- A mail goes to one address, and names no other trainee. It names the mentor, the series, the class and the numbers of the released offers, and links to the trainee's career. It gives the client, the picture and the fee of the one offer that they're on, which for someone who is behind is the one that they already had. All of that is as it was at the release, however late the mail is sent.
- Mail waits for as long as the relay is down, and through restarts. Mail that's only delayed lists nobody.
- A mail that's given up on is logged, and isn't tried again. Under Trainees, with their career's class chosen, the mentor then sees "Couldn't be emailed:" and that trainee's name and address. That appears without a reload, and outlasts a restart.
- They stay listed until the relay takes their mail about a later release of that series, even if they're disabled or removed from the class meanwhile. A mail that isn't sent because its account is disabled changes nothing. Mail that was given up on before the app had this list isn't in it.
