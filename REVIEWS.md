# Reviews

## 2027-01-06, at 2988833
One bug. No outsider got into a closed room or heard what was said there, and no name was mismatched.

### Tried
All on the built server, over loopback, with raw sockets and no real chat client.
- Each case pair in nicknames, rooms and the draw. An invitation through a nickname change, with a
  stranger taking the old name. An outsider's queries, kicks, invitations and modes in a closed room.
- Lines at and over 512 bytes, a bare CR, bytes that aren't UTF-8, a forged prefix, and mixed MODE flags.
- Recent messages with odd and long text, after `-i`, and with 100 people joining during 150 messages.
- A draw that's replaced, removed, cut short, piped in, or reached through a link that's then moved.
- Floods of PONGs, blank lines, NULs, LISTs and one endless line: a bystander waited 31 ms at most. PING
  and timeouts in real time, a full server, and a shutdown or a mass disconnection of 998 clients.
- New passwords for 998 judges who share 10 rooms (2.1 s, 523 MB), and 1000 new panels of all 998
  (2.1 s, 421 MB).

### Bug: a stranger with one connection at a time can disconnect a judge at will
**Input.** Start with README.md's first draw. Ann and Bob sign in and join #r, and Ann invites Tim. Ann
reads steadily at 1.25 MB/s, as on a 10 Mbit/s link. Eve has no password and joins no room. She connects,
sends the lines below in one write, reads until the server closes the connection, and does it again:

    NICK eve
    USER u 0 * :r
    PRIVMSG ann :xxx...        (480 x; this line 190 times)
    QUIT

**Right answer.** Ann stays connected. README.md says that it's someone "with hundreds of connections"
who can get a judge dropped, and that's the risk that the owner accepted. NOTES.md says that a noisy
client doesn't hold up anyone else (rule 7), and is slowed to 20 commands a second after 200.

**What it did.** It took some 2850 messages from Eve in 0.04 s. On her 15th visit Bob got
`:ann!u@127.0.0.1 QUIT :Too far behind`, and Ann's last line was `ERROR :Closing link: Too far behind`.
#r had no chair, and Tim's JOIN got 473. Ann signed in again, and was dropped the same way. That was so in
six tries of six, with Ann reading at 1, 10 and 50 Mbit/s. She stayed when she read at full loopback speed,
so Eve needs a faster link than hers. With no reconnecting, 20 connections at once dropped her at 1 Mbit/s,
and 5 didn't in 40 s.

### Gaps, for the owner to decide
Each was seen, and each follows README.md or NOTES.md, or is left open by them.
1. **A new password doesn't undo what was done with a stolen one.** Someone signed in as Ann invites Eve,
   who joins #r. A draw that changes just Ann's password drops that connection, but Eve stays and hears
   Bob. His `KICK #r eve` gets 482, so she's there until Ann comes or the panel changes.
2. **A guest can inherit an ordinary closed room.** When its chair's link drops, the guest chairs it, and
   can invite a friend, who's shown the deliberation. The chair who comes back gets 473.
3. **A guest reads the last 20 messages from before their invitation.** This is an open question in NOTES.md.
4. **A stranger can take a room that's left out of a new draw.** Eve founds #r, and hears a judge who
   rejoins it from habit.
5. **A draw that's cut short or used up can count as good.** One that ends at `panel #r ann` empties #r and
   unseats Bob. With the draw piped to `--draw /dev/stdin`, SIGHUP prints `draw reloaded`, disconnects the
   judges, and lets anyone be `ann` and chair #r with no password.
6. **Guesses aren't limited.** One client tried 9000 passwords a second, and nothing was logged. Passwords
   also travel unencrypted.
7. **40 connections can take all 2000 rooms,** and then a JOIN of a new room gets 437. A full server turns
   away even a judge who's replacing their own connection, which the owner has already accepted.
8. **The draw allows a password that begins with a colon.** For `:colon-123`, `PASS :colon-123` is refused,
   so it works only in a client that sends `PASS ::colon-123`.
9. **Someone who's being slowed loses the rest if they hang up.** Of 250 messages and a QUIT, sent to a busy
   room just before closing the socket, 204 arrived.
10. **Opening a room can show how much was said.** After 20 public messages and 7 closed ones, a newcomer is
    shown 13.

### What README.md calls proved
No rule was found false. README.md now also says that:
- being dropped counts as one's own QUIT, so "a member stays" doesn't rule out the bug above;
- no claim covers that the server starts with the file's judges and panels, or takes them at SIGHUP;
- the secrecy of a closed room leaves out gap 10, and what a guest is shown on joining.

## 2027-01-06, a second review, at 7dd44f6
One new bug. The code is as it was for the review above. Again no outsider got into a closed room or heard it.

### Tried
All on the built server, over loopback, with raw sockets and no real chat client.
- Hundreds of clients that fall too far behind on the same line, and what that leaves afterwards.
- A chair's commands on a slow link while guests flood the room, and a slowed client that half-closes.
- Passwords that begin with each visible character, odd first lines such as CAP and HTTP, and IPv6.
- Leaks: 32,000 visits, 1000 new draws and 20,000 sign-ins each left the server at 6 MB or less.
- Clearing five rooms of 990 in one line, a low limit on open files, and closing the server's terminal.

### Bug: a stranger can keep a judge from signing in, and leave someone who has quit in their rooms
**Input.** Start with README.md's first draw. Ann and Bob sign in and join #r. Tim, who has no password,
founds #t, and closes it once Bob has joined. Eve has no password, and registers 412 connections: k0 to
k199, m0 to m199 and f00 to f11. Everyone has the user name `u`, and reads all that they're sent until step 3.
1. k0 to k199 in that order, and then the m's, each join the 49 rooms #h0 to #h48.
2. k199 down to k0, and then the f's, Ann and Tim, join #lobby. f00 gives it a topic of 300 bytes.
3. The k's stop reading, and fill their sockets by each sending 130 lines of `LIST #lobby,#lobby,...` with
   70 names. Their receive buffers were set to 32 KB, and their segments to 1400 bytes.
4. The f's take turns to send #lobby 2048 messages of 477 `x`, so just 1 MiB is waiting for each k.
5. Ann sends `PRIVMSG #lobby :hello`, and Tim sends `QUIT`. Ann signs in again on a new connection.

**Right answer.** The k's are dropped, Ann's message is delivered, and she stays connected. Tim leaves, so
Bob chairs #t and `tim` is free. Ann can sign in again and rejoin "whatever other clients have done"
(NOTES.md, rule 13). README.md accepts that hundreds of connections can fill the server or get a judge
dropped, but this server is under half full, and nothing allows for a lockout or a member who never leaves.

**What it did.**
- Ann's connection and Tim's were each reset after 5.6 s, with no ERROR line, and Bob got no QUIT for
  either. Standard error had `task stopped: Memory` and `cleanup failed`.
- Each sign-in with Ann's right password was reset too, seven times in 50 s, while NAMES still showed `@ann`
  in #r. She got in at 56 s, when the k's had gone a minute without reading.
- Tim never left. Four minutes after his connection and all of Eve's had closed, which is past the PING
  timeout, he still chaired #t. Bob's `MODE #t -i` got 482, and `PRIVMSG tim` got no error. `NICK tim` got
  433, even after a SIGHUP.

It was the same with 250 k's and 250 m's. With 100 of each, the server gave the right answer.

### More gaps, for the owner to decide
Each was seen, except where it says otherwise.

11. **Closing the organizer's terminal starts the next round.** With round 2 saved but not yet signaled,
    the shell's own SIGHUP put Ann out of #r with `Draw changed`. That's so under `nohup` too.
12. **A stranger's recent message can pass for a judge's.** A stranger called `dee` tells #lobby
    `I withdraw`, and a new draw makes `dee` a judge. Ann joins, and is shown `<dee> I withdraw` with the real
    Dee in the room. The ticket asks for just the nickname.
13. **A judge who's a guest loses the invitation by signing in again.** Ann invites Cy to #r, and he
    reconnects with his password and gets 473. Nobody is told. NOTES.md allows it, though SPEC.md says that
    an invitation belongs to the person.
14. **A guest's flood can delay their own kick.** Ann reads at 8 KB/s with a 16 KB receive buffer, and a guest
    sends #r 20 long messages a second. After 150 s she sends a message and `KICK #r *`. The kick took 67 s
    to happen. At 1 Mbit/s with 15 such guests it took up to 5 s, and with one guest and the system's
    usual buffer it wasn't delayed.
15. **A very large new draw can stall the server.** New passwords for 990 judges who share 50 rooms, and
    joined them newest first, took 11 s and 2.1 GB. With 10 rooms it was 3 s and 640 MB.
16. **The server can hold fewer than NOTES.md says.** With a hard limit of 1024 open files it took 704
    clients, and said why on standard error. And although "there's no limit for each address",
    `stet doc listener.Options` says that a public address with half of the slots gets no more once three
    quarters are taken. That would stop one venue at 750. It can't be seen over loopback.
17. **A LIST counts as one command, however many rooms it names,** though NOTES.md counts each target. Ten
    lines of 160 names got their 1600 answers in 5 ms.
