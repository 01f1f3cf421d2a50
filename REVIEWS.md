# Reviews

## 2027-01-08, at 75ddb76

### What was tried
All of it was on the built server, with Chromium 156 and a small SMTP relay on the same machine.
- **The game.** Three classes of 100 played 30 generated offers with random moves, beside a separate model that counts each right. Every acceptance and refusal agreed with it, and so did the incomes, rights held and fees blocked after a kill and a restart. Nothing was slow.
- **Mail.** A release sent twice, a relay that's down across a restart, a dozen kinds of refusal, one deferred address among good ones, an 80-emoji title, and 300 mails at once.
- **Who may do what.** A visitor, a trainee, another mentor and an admin each tried someone else's series, class and careers. Also inviting again, and a second ADMIN_EMAIL.
- **The page.** Double clicks, questions overtaken by another tab, two people in one browser, Back and reload with a class chosen or a form half filled, and a phone's width.
- **Pasting.** About 30 odd addresses. Each that got its mail was followed through to the sign-in form.

Starting on damaged rows, backups, and a relay with TLS or a login weren't tried.

### Bugs
1. **A pasted member whose address has a letter such as é before the @ can never sign in.**
   - *Input.* A mentor pastes `José Ruiz, josé@example.com` into a class, on a site whose relay offers SMTPUTF8. José follows his invitation, sets a password, presses "Sign in with it", and enters that address and password.
   - *Right answer.* He's signed in. Or else the paste is refused at that line, as NOTES.md has it for a bad one, so that the mentor can ask for another address.
   - *What it did.* He's added and mailed, and is told "Your password has been set." The sign-in form then stops at "A part followed by '@' should not contain the symbol 'é'.", and so does "Forgot your password?". His mentor sees an ordinary member who has accepted, and People no longer offers to delete him. The server does take that address and password when they're sent without the page. Signing in fails in the same way for `zoë@müller.de`, `İpek@example.com` and `用户@例子.广告`.
2. **A pasted member with ß or ς in their domain can't sign in by their own address.**
   - *Input.* The same steps with `Jo, jo@straße.de`, or with `g@ελλάς.gr`.
   - *Right answer.* Jo is signed in, as `jo@müller.de` is. Inviting her again under People sends her a new link, as NOTES.md says.
   - *What it did.* The right address and password get "Those details don't match an account." Inviting `jo@straße.de` under People, before she has accepted, makes a second account, for `jo@strasse.de`, which is another domain and may be someone else's.

### For the owner to decide
Each was seen, and may be as you want it.
- **Should a mentor be told when mail is dropped?** With a relay that answers the recipient with `552 5.2.2 mailbox full`, `550 Sending limit exceeded, try again tomorrow` or `550 relay not permitted`, the release counted 2 trainees as emailed. Neither got it, even once the relay was well, and only the log says so. The last two would lose a whole class's homework. The other refusals that weren't for an unknown address were retried, and arrived.
- **Should a paste refuse an address that the site can't mail?** `u@-x.com` and `p%q@example.com` are added as invited, and no invitation is ever sent.
- **Is the mail right for a trainee who is behind?** One on offer 1 reads "Mia has released offer 4", and then of offer 1's client and fee. This is the open question in NOTES.md.
- **Should mail that's out of date still go?** With the relay down, Mia released offers 4–10 with mail and lowered that to 4, and Cy declined offer 4. Cy was then mailed that offers 4–10 are released and that he's on offer 4, while his page had him waiting.
- **Should an admin be able to release a departed mentor's offers?** Once Mia was disabled, her class waited, and the admin's release was refused. README.md warns of it.
- **Reading ahead is still possible in the two ways that README.md names,** which you've accepted before. A trainee on offer 1 of the sample read all ten in another mentor's copy, and a pasted ann+2@ got a career of its own.

## 2027-01-08, again, at 9d1ce2d

No new bug was found. The code is as it was for the review above, so its two bugs and its questions still stand.

### What was tried
This looked where that review didn't, on the built server and in Chromium.
- **Saved data.** Seven kinds of damage to a class or its release, saved by a scratch build with no rules, and the server refused to start on each. It also refused a journal that was emptied, missing or had a bit flipped, a folder in use, and going back to before classes. A journal that's cut short loses its last answers, and the log says so. A career, a note, a session and an invitation from the first release (f18f197) came through two upgrades unchanged.
- **A relay with STARTTLS and a login.** With a wrong password, an untrusted certificate or no TLS, the mail waited, and each came once when that was mended. The password was never logged or sent in the clear.
- **The page's own figures.** 120 generated offers were played on the page, half of them in a rehearsal, beside a separate model. The maps, the counters' fees, the number of contracts in the way and the totals all agreed with it.
- **The studio.** Odd fees and titles, dragging offers, one offer or note edited in two places, and a series opened or a picture removed under an open form. Also searching, sorting and paging the trainees.
- **Interruptions.** A lost reply to a counter, a server that's down during an answer, and a session that ends under a question, with the same or another person signing in. Nothing was signed twice, or for the wrong person.
- **Accounts and hosting.** Two admins demoting each other at once, invitations across roles, old links after a new password, ten tabs over plain HTTP, and a class of 100 signing in from one address.

Backups still weren't tried, since this copy of Stet lacks the tool that `stet deploy docker` needs to make out/backup. Nor was TLS on port 465. `stet release --verify` passed, but couldn't verify, for want of another tool.

### For the owner to decide
Each was seen, and may be as you want it.
- **Should a mentor be able to tell two trainees of one name apart?** Bo renamed himself "Ann". The Trainees table then had two rows for Ann, and his page read "Ann's career" and "Your note to Ann". Neither screen shows an address, so a private note or the credit for a career could go to the wrong person.
- **Should a half-written offer survive a reload, or Back and Forward?** Its client, fee and pitch are emptied, or go back to what was saved, and so do its regions and uses. A notice quotes the text for copying, but not the choices, and says "This page has changed" though it hasn't. A note to a trainee, by contrast, is put back after Back.
- **Should a hidden need come back with its region?** In the sample's first offer, untick Europe, tick it again and save. The public terms are as before, but the client no longer needs Europe. The only sign is an unticked box in the other card, and it can't be mended once someone has begun.
- **Should the offer form say which need is unmet?** Tick "Must have Asia" in one tab, and save that offer without Asia in another. The first tab's save is then refused with "Check the years in both.", though the years are fine and the need no longer has a box. Changing a public field, such as the fee, clears it.
- **Should sending a new link keep someone's role?** An admin invited Pat as a mentor, and then again with just the name and address. The form's role starts at trainee, so Pat became one, with no question.
- **Should a paste refuse a line with two addresses?** `Ann Lee, ann@example.com, Bo Li, bo@example.com` adds only Bo, under the name "Ann Lee, ann@example.com, Bo Li". That follows NOTES.md, but Ann isn't invited, and her address is now in the name that others see.
