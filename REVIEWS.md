# Reviews

## 2027-01-06, at 2988833
One bug. No outsider got into a closed room or heard what was said there, and no name was mismatched.

### Tried
All on the built server, over loopback, with raw sockets and no real chat client.
- Each case pair in nicknames, rooms and the draw. An invitation through a nickname change, with a
  stranger taking the old name. An outsider's queries, kicks, invitations and modes in a closed room.
- Lines at and over 512 bytes, a bare CR, bytes that aren't UTF-8, a forged prefix, and mixed MODE flags.
- Recent messages with odd and long text, after `-i`, and with 100 people joining during 150 messages.
- A draw that's replaced, removed, cut short, piped in, or reached through a link that's then moved.
- Floods of PONGs, blank lines, NULs, LISTs and one endless line: a bystander waited 31 ms at most. PING
  and timeouts in real time, a full server, and a shutdown or a mass disconnection of 998 clients.
- New passwords for 998 judges who share 10 rooms (2.1 s, 523 MB), and 1000 new panels of all 998
  (2.1 s, 421 MB).

### Bug: a stranger with one connection at a time can disconnect a judge at will
**Input.** Start with README.md's first draw. Ann and Bob sign in and join #r, and Ann invites Tim. Ann
reads steadily at 1.25 MB/s, as on a 10 Mbit/s link. Eve has no password and joins no room. She connects,
sends the lines below in one write, reads until the server closes the connection, and does it again:

    NICK eve
    USER u 0 * :r
    PRIVMSG ann :xxx...        (480 x; this line 190 times)
    QUIT

**Right answer.** Ann stays connected. README.md says that it's someone "with hundreds of connections"
who can get a judge dropped, and that's the risk that the owner accepted. NOTES.md says that a noisy
client doesn't hold up anyone else (rule 7), and is slowed to 20 commands a second after 200.

**What it did.** It took some 2850 messages from Eve in 0.04 s. On her 15th visit Bob got
`:ann!u@127.0.0.1 QUIT :Too far behind`, and Ann's last line was `ERROR :Closing link: Too far behind`.
#r had no chair, and Tim's JOIN got 473. Ann signed in again, and was dropped the same way. That was so in
six tries of six, with Ann reading at 1, 10 and 50 Mbit/s. She stayed when she read at full loopback speed,
so Eve needs a faster link than hers. With no reconnecting, 20 connections at once dropped her at 1 Mbit/s,
and 5 didn't in 40 s.

### Gaps, for the owner to decide
Each was seen, and each follows README.md or NOTES.md, or is left open by them.
1. **A new password doesn't undo what was done with a stolen one.** Someone signed in as Ann invites Eve,
   who joins #r. A draw that changes just Ann's password drops that connection, but Eve stays and hears
   Bob. His `KICK #r eve` gets 482, so she's there until Ann comes or the panel changes.
2. **A guest can inherit an ordinary closed room.** When its chair's link drops, the guest chairs it, and
   can invite a friend, who's shown the deliberation. The chair who comes back gets 473.
3. **A guest reads the last 20 messages from before their invitation.** This is an open question in NOTES.md.
4. **A stranger can take a room that's left out of a new draw.** Eve founds #r, and hears a judge who
   rejoins it from habit.
5. **A draw that's cut short or used up can count as good.** One that ends at `panel #r ann` empties #r and
   unseats Bob. With the draw piped to `--draw /dev/stdin`, SIGHUP prints `draw reloaded`, disconnects the
   judges, and lets anyone be `ann` and chair #r with no password.
6. **Guesses aren't limited.** One client tried 9000 passwords a second, and nothing was logged. Passwords
   also travel unencrypted.
7. **40 connections can take all 2000 rooms,** and then a JOIN of a new room gets 437. A full server turns
   away even a judge who's replacing their own connection, which the owner has already accepted.
8. **The draw allows a password that begins with a colon.** For `:colon-123`, `PASS :colon-123` is refused,
   so it works only in a client that sends `PASS ::colon-123`.
9. **Someone who's being slowed loses the rest if they hang up.** Of 250 messages and a QUIT, sent to a busy
   room just before closing the socket, 204 arrived.
10. **Opening a room can show how much was said.** After 20 public messages and 7 closed ones, a newcomer is
    shown 13.

### What README.md calls proved
No rule was found false. README.md now also says that:
- being dropped counts as one's own QUIT, so "a member stays" doesn't rule out the bug above;
- no claim covers that the server starts with the file's judges and panels, or takes them at SIGHUP;
- the secrecy of a closed room leaves out gap 10, and what a guest is shown on joining.
