# Warnings Still in Force
A weather bulletin broker. Forecasters start, extend, cancel and upgrade warnings over TCP. The broker follows each warning county by county, and tells each screen what has changed in its own counties, with a ticker line for viewers.

## Running it
    stet build
    export TOKEN=$(od -An -N16 -tx1 /dev/urandom | tr -d ' ')
    FORECASTERS=ann:$TOKEN tmp/main --listen 127.0.0.1:7400 --data data &

`FORECASTERS` lists `name:token` pairs, separated by commas. A token can't contain a space, and should have at least 16 characters. Anyone who can connect may subscribe. There's no TLS, so keep the broker on a network that you trust.

Once it says that it's listening, try this in bash:

    at() { date -u -d "$1" +%FT%TZ; }
    exec 3<> /dev/tcp/127.0.0.1/7400 4<> /dev/tcp/127.0.0.1/7400
    echo "SUBSCRIBE adams,boone" >&3
    echo "LOGIN $TOKEN" >&4
    echo "START tornado.watch.1 $(at '-9 min') $(at '2 hours') adams,boone,clay" >&4; sleep 1
    echo "UPGRADE tornado.watch.1 tornado.warning.1 $(at now) $(at '30 min') boone" >&4
    timeout 1 cat <&3

At noon, the screen reads:

    OK
    TICKER NO WARNINGS IN FORCE
    SHOW adams tornado.watch.1 2027-01-09T14:00:00Z
    SHOW boone tornado.watch.1 2027-01-09T14:00:00Z
    TICKER TORNADO WATCH until Jan 9 14:00Z: ADAMS, BOONE
    SHOW boone tornado.warning.1 2027-01-09T12:30:01Z
    DROP boone tornado.watch.1 upgraded
    TICKER TORNADO WARNING until Jan 9 12:30:01Z: BOONE | TORNADO WATCH until Jan 9 14:00Z: ADAMS

## The station file
`--station FILE` lists the station's hazards, counties and channels. With it, typos are refused, an upgrade may be to a more dangerous hazard, and a channel's ticker is ready to go on air. To try [example.station](example.station), stop the first broker, and in the same shell run:

    FORECASTERS=ann:$TOKEN tmp/main --listen 127.0.0.1:7400 --data tmp/example --station example.station &
    sleep 1
    exec 3<> /dev/tcp/127.0.0.1/7400 4<> /dev/tcp/127.0.0.1/7400
    echo "CHANNEL north" >&3
    echo "LOGIN $TOKEN" >&4
    echo "START tornado.warning.1 $(at now) $(at '30 min') boone,st_louis" >&4
    timeout 1 cat <&3

At noon in Chicago, the screen's last line is:

    TICKER TORNADO WARNING until Jan 9 12:30 PM CST: BOONE, ST. LOUIS

The file is UTF-8, with LF or CRLF endings. Blank lines and lines that begin with `#` are skipped, and the others may be in any order:

    HAZARD name
    COUNTY name on-air name
    CHANNEL name zone counties

- Hazards are listed most dangerous first. Names, a channel's too, are written as in the protocol.
- An on-air name is the rest of its line, trimmed. It can't be empty, or contain `,`, `:`, `|` or a control character.
- A zone is an IANA name, with its own capitals, such as `America/Chicago`. The zones' rules are built into the broker, so if the law on clocks changes, build it again with a newer Stet.

The broker won't start if the file is unreadable, or has a malformed line, an unknown zone, a repeated hazard, county, channel or on-air name, a channel with an unlisted county, no hazard or no county. It then exits with 2, leaves its data untouched, and says why on standard error, with the line's number if there is one.

The file is read once, so restart the broker after you edit it. That never changes a saved warning.

## The protocol
A request is one line of up to 64 KB. `PING` gets `PONG` at any time.
- A **warning** is `hazard.level.number`. From weakest to strongest, the levels are `advisory`, `watch`, `warning` and `emergency`.
- **Counties** are separated by commas. The name of a county or a hazard is up to 40 ASCII letters, digits, `_`, `-` or `'`, in any case. The ticker shows `_` as a space.
- **Times** are in RFC 3339. The broker writes them in UTC.

### Forecasters
    LOGIN token
    START warning issued until counties
    EXTEND warning issued until counties
    CANCEL warning issued counties
    CANCEL warning issued *
    UPGRADE warning stronger-warning issued until counties

For each warning in each county, the bulletin with the latest `issued` time decides, whenever it arrives. So it's always safe to send one again, and a repeat is as quick with screens as without. EXTEND gives the counties that it names a new ending time, and may add new ones. `until` has to be in the 30 days after `issued`, and `issued` at most a minute ahead of the broker's clock, with one exception below.

An UPGRADE has to raise the level. With a station file, it has to raise the level, the hazard's danger or both, and lower neither.

The reply comes once the bulletin is on disk, and says what it did, as in `OK changed=clay unchanged=boone late=adams`. A county is `changed` exactly when what's in force there has changed. In a `late` county, another bulletin overrules this one, or one half of this upgrade. If the other half changed something, the county is named under both, as in `OK changed=adams,boone late=adams`.

Bulletins may be sent in a batch, as by `cat batch > /dev/tcp/127.0.0.1/7400`. The whole lines that the broker has received are carried out in order, even if their sender has gone, up to any line that ends the connection. If it finds that a forecaster's replies can't be delivered, it logs that once, with their name.

**Only `OK` is a promise.** When a sender hangs up without reading, the network may drop whatever hasn't reached the broker's machine. The broker sets no limit on a batch, but that machine only holds so much unread input: with Linux's defaults, batches of 100 KB arrived whole, and larger ones were cut at about 125 KB. A slow network can lose more, and so can a shutdown or a crash. To be sure of a batch, stay and read its replies as they come.

A CANCEL with `*` cancels that one warning everywhere, even if its county or hazard has been taken out of the station file. It gives way to a newer bulletin, and overrules an older one that arrives later, in any county. Its reply names just the counties where the warning was in force: `changed` where it has now ended, and `late` where a newer bulletin keeps it in force. If there are none, the reply is `OK unchanged=*`, so check the number.

    CANCEL tornado.watch.1 2027-01-09T20:30:00Z *
    OK changed=adams,boone late=st_louis

The star has to stand alone, and only CANCEL takes it. Any other star among counties gets `ERR county`.

**To end a warning from a fast clock,** once the clocks have been put right, send a CANCEL with exactly the issue time of that warning's latest bulletin. It's accepted, though it's dated ahead, if a bulletin with that time now decides the warning in every county that it lists, or for a star in at least one. Anything else that's over a minute ahead gets `ERR future`.

    START tornado.warning.1 2028-01-09T21:00:00Z 2028-01-09T22:00:00Z adams,boone
    OK changed=adams,boone
    (the clocks are set back to 2027)
    CANCEL tornado.warning.1 2028-01-09T21:00:00Z *
    OK changed=adams,boone

Use a new number afterwards, since that CANCEL makes every older bulletin for the old number `late`, including any that's dated now.

### Screens
`SUBSCRIBE counties` gets `OK` and an update with all that's in force there, and then another update whenever that changes. A screen starts out empty on each connection. An update is any number of SHOW lines, then any number of DROP lines, and always a TICKER line last.

    SHOW county warning until
    DROP county warning canceled|upgraded|expired
    TICKER text

`CHANNEL name` is the same as SUBSCRIBE with that channel's counties, apart from the ticker:
- Times are in the channel's zone, by the offset that applies at the ending time. Seconds and fractions only appear if they aren't zero.
- Counties have their on-air names, in the order of their protocol names.
- Groups go by level, strongest first, then the hazard's danger, then ending time. Hazards that are no longer listed follow the listed ones of their level, alphabetically.
- A county with several warnings of one hazard and level is named once for them, under the latest end.

### Errors
A refused request gets `ERR` and a word, and changes nothing. src/rejection.stet explains the words, apart from these:
- `full`: there's no room in memory, on the disk or in the store, which counts pairs of a warning and a county. A START, EXTEND or UPGRADE may take it up to 250,000 pairs, and a CANCEL with a list up to 260,000. A bulletin that adds no pair, or a star, is never refused for either limit.
- `down`: the bulletin may or may not have been saved, so send it again.
- `too_long` and `busy`: the line is over 64 KB, or there are too many connections. The last 16 connections are kept for forecasters whose first request is LOGIN.

With a station file, a START, EXTEND, UPGRADE or SUBSCRIBE that names an unlisted county or hazard is refused whole, with those names in alphabetical order, as in `ERR unlisted booone,tornadoe`. CANCEL takes any name. An unknown channel, or any without a file, gets `ERR unlisted` and its name.

The broker hangs up after `command`, `token`, `login`, `too_long` and `busy`, without losing any earlier reply.

## What's proved
These take the library's word for how its store, its connections and its check of a token work. `stet prove --list-claims` prints the claims.

Every rule below relies on two jobs that are only tested: putting a request together from the words of its line, and writing the text of each reply, update and ticker.

**The station file.** Reading it, refusing a bad one and handing it to each connection are only tested. The proofs go by the lists and channels as they were read.
- A channel only covers listed counties, and has the file's on-air names and order of hazards.

**Bulletins.**
- Only a whole line is published, never one that was cut off. Once a reply can't be delivered, gathering the rest of the input is only tested.
- A list of counties is read as exactly the ones that were written. Only a star that stands alone is read as every county, and only a CANCEL can have one.
- A bulletin is only published on a connection whose latest token was a forecaster's, and no other code publishes one.
- A bulletin is refused for its times, its strength or an unlisted name exactly when it breaks the rules above. Which error it gets, and which names an `ERR unlisted` gives, are only tested.
- With a station file, no bulletin that's published starts or extends a warning for an unlisted county or hazard, and no upgrade lowers the danger.
- A bulletin decides a warning in each county where it's the newest for that warning. It changes nothing in a county that it doesn't name, or about a warning that it doesn't name. A star counts as naming every county.
- A star leaves its warning in force nowhere, unless a newer bulletin put it there, and changes no other warning.
- Whatever the clock says, a CANCEL with the issue time of the bulletin that keeps a warning in force in a county isn't refused as `future`, if it names that county alone or is a star. Once it's saved, the warning has ended there.
- A bulletin never changes what a newer one ruled, so a late one revives nothing. Two accepted bulletins leave the same result in either order, even in a tie.
- An upgrade never lowers the level, and without a station file it raises it. Each of its counties gets the stronger warning, unless a bulletin that's at least as new has ruled on that warning there.
- An upgrade's two halves are decided separately, so one that's `late` can still change a screen. It starts the stronger warning even if a newer bulletin canceled the weaker, and ends the weaker even if a newer one canceled the stronger.
- A bulletin is one change to the store, and its reply only says `OK` if the store confirmed that change. Sending that reply, and that the change survives a crash, are only tested.
- A county counts as `changed` exactly when the bulletin changes what's in force there, at the time of saving. It's `late` exactly when any part of the bulletin is overruled there, and `unchanged` if it's neither. For a star, the `changed` counties are exactly those where the warning has gone off the air, and the `late` ones those where it's still on.
- Clearing out old bulletins never ends or revives a warning, unless the clock is then set back.
- Whatever the clock says, clearing out never takes the store below 100,000 pairs of a warning and a county, or below 100,000 stars. That it keeps the newest, and that it removes anything at all, are only tested.

**Screens.** These say what a screen gets when it's updated. That a bulletin sets off that update is only tested.
- A screen starts out empty, and covers exactly the counties in its request, or those of its channel. So a channel's screen has the same warnings as one that subscribed to its counties. Refusing a SUBSCRIBE for an unlisted county is only tested.
- The changes that are worked out for a screen leave it with exactly the warnings in force in its counties, whatever it showed before, and include nothing that it already knew. So an old screen and a new one that catch up at the same moment show the same.
- The broker never takes a screen for up to date unless it has exactly the warnings in force, whatever has been published and wherever the clock has been set.
- While the broker waits for a screen's next change, it checks the time at least once a second, and when one of the screen's warnings ends.
- After a screen's first update, it's only sent another if its warnings have changed. Any change that the broker finds is sent before it waits again.
- An update's SHOW and DROP lines are those changes and no others, and every SHOW comes before any DROP. So a screen has every warning that's in force before it loses any. A DROP says `canceled` or `upgraded` exactly when that's what the deciding bulletin did.

**The ticker.** What's proved is how warnings are grouped and ordered. That a screen gets the right kind of ticker, made from its own warnings and the station file's order of hazards, is only tested. So are its dates, zones and on-air names.
- On SUBSCRIBE's ticker, a county is under a hazard, level and ending time exactly when the screen has such a warning for it.
- On a channel's, a county is named once for each hazard and level that the screen has for it, under the time when the last of those ends, and nowhere else. That includes hazards that are no longer listed.
- No group is empty or repeated, and none names a county twice.
- Groups are in order of level, hazard and ending time, and each one's counties are in order. SUBSCRIBE's hazards are alphabetical, and a channel's are in the file's order, with unlisted ones last.

## What's checked at run time
- The store refuses any change that replaces a saved ruling or star with an older one, or forgets a recent one. It's also proved that the broker makes no such change.
- The store keeps to its 260,000 pairs, only a CANCEL takes it past 250,000, and every name is checked as it's read.

## What's only tested
- The text of requests, replies, updates and the ticker. A plain model (src/model.tests) checks these on generated bulletins, with three hazards, all four levels and several days. It also checks the running broker as its clock is moved, even by years, and its power fails, and that a screen is woken for each change and expiry.
- That editing, adding or removing the station file loses, ends and revives nothing. The model's runs restart the broker with generated files, and compare a channel's screen as well.
- Local times, including both changes of the clocks, and that a bad station file leaves the data untouched.
- That a confirmed bulletin survives a crash or a power failure, that an upgrade or a star is saved whole or not at all, and that nobody hears of a bulletin before it's on disk, even by repeating it.
- That a bulletin which is a repeat, or is overruled in full, writes nothing, and is quick with 200 large screens.
- That a full store or disk refuses an upgrade whole, and leaves the weaker warning standing, and that a CANCEL has its extra room, and a star still works when that's full too.
- Connections that are cut, stall or meet a shutdown partway through a bulletin.
- That a batch is carried out though its sender has hung up or stopped reading, and that this is logged once.
- That a token reaches no reply, log or file, and that one which is taken off the list stops working after a restart.
- Clients that act at once, a screen that stops reading, and 200 screens.
- That a broker which is full of screens or strangers still lets a forecaster in.
