# Notes

## Open questions
None.

## Rules that must always hold
1. Names that differ only by case are the same name everywhere, and `{}|^` are the lowercase of
   `[]\~`. So no two people ever have the same nickname.
2. Nobody gets into a closed room unless they're on its panel, or someone who chairs it now invited
   them. Nobody is in a panel room unless the present draw seats them there, or its chair invited them
   since that panel was drawn and since the chair's password last changed.
3. Nobody outside a closed room hears what's said there, sees its topic, or learns who is in it or
   invited to it, even by trying to clear it or list its guests.
4. My invitation is mine. It follows me to a new nickname, and whoever takes my old one gets nothing.
5. Only a chair can close, open or clear a room, kick someone or appoint a chair, and an ordinary room
   always has one. A panel room's only chair is the drawn one, and a new draw can empty a room.
6. Nobody can make a line that I receive look as if it came from someone else.
7. A slow or noisy client doesn't hold up anyone else, except that someone who isn't signed in may wait
   for a judge who's behind. I never miss a line while I stay connected, and while I'm signed in and
   reading, no flood from people without a password disconnects me.
8. Once I've cleared a room that I chair, only its chairs and panelists are in it and nobody has an
   invitation to it, whatever anyone has done with their nickname.
9. Only a room's chairs can list its guests, and the list is exactly those who hold an invitation.
10. Nobody gets my drawn nickname or seats without my password, and the server never shows a password.
11. Whatever others have done, I can sign in unless the server is full, rejoin my room, and chair it if
    I'm drawn to. Once my connection ends, I hold no nickname and am in no room.
12. Each message that I'm shown on joining was really said in that room, under that nickname, and in
    that order. One that's sent just as I join reaches me once, either among those or as it's said.

## Other rules
Names and accounts
- PASS is ignored for a nickname that isn't a judge's.
- A nickname has no tilde: `NICK ann~` is refused, though `ann~` as a target finds `ann^`.
- Letters outside ASCII have no case, so `#É` and `#é` are two rooms.

The draw's file
- It has at most 1000 `judge` lines and 1000 `panel` lines, in any order. Spaces or tabs part words, and
  blank lines and CRLF are fine. There are no comments, and `judge` and `panel` are in lowercase.
- Any other line is a mistake, as is an invalid name or password, a repeated judge or room, or a panelist
  who's unknown or repeated on one line. A panelist may be spelled in any case, so `ann~` finds `ann^`.
- One mistake is reported, by its line number and with none of its words. A repeat is reported at the
  later line, and an unknown panelist only if nothing else is wrong.
- A file with no lines, or only blank ones, is a good draw at the start, though SIGHUP refuses it.

Signing in
- A judge is signed in from the moment of NICK, even before USER. The last PASS before it counts.
- With a wrong password or none, that NICK gets 464 and the connection closes.
- The judge's earlier connection is closed, as a QUIT with the reason `Signed in elsewhere`.
- The NOTICEs of where they're drawn come after the welcome, in any order.
- A judge who changes nickname is still that judge, and can change back. Anyone else who has registered
  or signed in gets 433 for a judge's nickname, even an absent judge's.

Panel rooms
- They exist and are closed even when empty, keeping their topic, `+t` and messages.
- Panelists can join uninvited, any number of times, and are outsiders until then. The chair's
  invitation to one is passed on, and records nothing.
- The drawn chair chairs it whenever present. Those already there get `MODE #room +o` after the JOIN.
- A guest who has come in stays when the chair goes.
- `-i`, `+o`, `-o` and kicking a panelist get 482 from any member, even if nobody has that nickname now.

The next round
- A good draw takes effect at once, in the order below. With no `--draw`, SIGHUP ends the server.
- First, whoever is signed in as a judge who's gone or has a new password is disconnected, as a QUIT
  with the reason `Draw changed`. So is whoever holds a new judge's nickname, registered or not. The
  newest connection goes first.
- Next, each room whose panel is new, changed or gone is emptied, even an ordinary room of that name.
  Each member gets just their own KICK, from the server. Its `+t` ends too.
- Then, where a panel is the same but its chair has a new password, every member who isn't on it is put
  out, whether or not the chair was connected. They go in the order that they joined, and each KICK goes
  to all who are still there.
- Last, judges get the NOTICE for each new or changed panel of theirs, or after the welcome if that's
  still to come.
- Respelling names or reordering the other panelists is no change, so the room keeps its old spelling.

Rooms
- An ordinary room ends with its last member. Whoever joins that name next chairs a new, open room,
  with none of the old one's topic, invitations or messages.

Recent messages
- The 20 are the PRIVMSGs and NOTICEs that the room accepted, even from someone who was alone there.
- They're shown straight after the 366, whoever wrote them or has seen them. A JOIN that's refused, or of
  a room that one is already in, shows none.
- Each has the room's own spelling, and the nickname that the sender had then. A line that's too long
  loses its end.
- Those that opening a room forgets no longer count toward the 20, but none that had dropped out returns.

Chairs
- An ordinary room's chair appoints or removes others with `+o` and `-o`. The last chair can't use `-o`.
- However its last chair leaves, whoever has been there longest takes over.
- Any member may set the topic, unless a chair has set `+t`. Only members can speak in a room.
- In one MODE line, only the last setting of `i` or `t` counts, and an unknown flag refuses the line.
- There are no bans, keys, voices, user modes or server operators.

Clearing a room
- KICK of a nickname means whoever has it now. `*` may stand wherever KICK takes a nickname, and clears
  the room, open or closed, with nobody's command in between.
- Members go in the order that they joined. Each gets an ordinary KICK line, as do those still in the
  room. The reason is the chair's nickname if none is given.
- That chair then gets a NOTICE for each guest, and guests are told nothing. If there's nobody to put
  out and no guest, the NOTICE is `Nobody to clear from #room`.
- It's refused with 403 if there's no such room, 442 from outside it, and 482 from a member who
  isn't a chair.

Invitations
- An invitation lasts until it's used, the guest disconnects, a chair kicks the guest, or the room is
  cleared or opened again. It doesn't end with time, and nobody is told when it lapses.
- An invitation also ends when its giver stops chairing the room, so the next chair has to invite that
  guest again. If two chairs invite the same guest, the later invitation replaces the other.
- A chair's invitation to an open room still counts once it closes. Another member's, or one to a
  room that doesn't exist, is passed on but lets nobody in.
- `MODE #room I` or `+I` gets a 346 line for each guest, whichever chair invited them, in any order, and
  then 347. It's refused as clearing is, and a guest counts as outside. `-I`, or `I` with an argument,
  gets 472.
- Reply 341 has the nickname before the room, as clients expect, although RFC 2812 prints it after.

What outsiders see
- Anyone can see an open room's members and topic. A closed room is left out of an outsider's LIST,
  NAMES, WHO and WHOIS.
- WHO takes a room or a nickname, and no wildcards. NAMES with no room lists nothing.
- Everyone can see a person's IP address, which is their host.

Slow, noisy and silent clients
- A client that has more than 1 MiB waiting, or reads nothing that it's sent for 60 s, is dropped. What a
  judge is sent by strangers, meaning those who aren't signed in, doesn't count toward the 1 MiB. Nor do a
  new draw's KICKs and NOTICEs.
- Those who pass the 1 MiB on one command are dropped after it takes effect, in any order, as is anyone who
  passes it on their QUITs. Then each room is told of the chair that it ends up with, which drops nobody.
- A judge is behind once 16 KiB of lines that don't count is waiting, beyond what the system buffers. A
  stranger's command that would send that judge a line then waits, with their later ones. A QUIT waits
  only behind their earlier commands.
- Those who wait for a judge take turns, and keep hearing. They're sent a PING for each 10 s of waiting,
  and more if they close their sending side. It needs no answer.
- After a burst of 200 commands, a client is slowed to 20 a second. Each target in a list counts as one,
  and other clients' commands may come between two of them. But a LIST counts once, however many rooms
  it names. PONG and ignored lines don't count.
- A client that's silent for 90 s is sent a PING, and is dropped if it's silent for 90 s after that.
- A listener who is silent and over 90 s behind may be dropped, as the PING waits behind earlier lines.
  But a judge's time to answer begins again whenever they catch up with strangers.

Sizes
- The server holds 2000 rooms besides the panel rooms. One person can be in 50, of either kind, however
  many they're drawn in.
- A nickname may have 30 characters, where the RFC has 9. It's reserved from the moment of NICK.
- A room's name begins with `#` or `&`, and may have 50 bytes.
- A topic is cut to 300 bytes, and a user name to 10, with `_` for all but letters, digits, `-` and `.`.
- A line of over 512 bytes is refused with 417, and one with a NUL or a bare CR is ignored. A message
  that's too long once its sender's name is added loses its end.
