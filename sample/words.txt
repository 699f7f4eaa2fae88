\lx ᏪᏌ
\ph wesa
\ls 1
\cf ᎩᏟ
\ge cat
\xv ᏪᏌ ᏥᎪᏩᏘᎭ.
\xe I see a cat.

\lx ᎩᏟ
\ph gitli
\ls 1
\ge dog
\xv ᎩᏟ ᎠᎹ ᎠᏗᏔᏍᎦ.
\xe The dog is drinking water.

\lx ᎠᎹ
\ph ama
\ge water
\xv ᎠᎹ ᎠᏆᏚᎵᎭ.
\xe I want water.
\ls 2
\ge! a stand-in for a meaning that stays in the community
\xv ᎠᎹ ᎠᎪᏩᏘᎭ.
\xe A stand-in for its example.
\ls 2

\lx ᎤᏚᎵᎭ
\ph uduliha
\fm ᎠᏆᏚᎵᎭ
\ge he or she wants it
\ls 2

\lx ᎠᎪᏩᏘᎭ
\ph agowatiha
\fm ᏥᎪᏩᏘᎭ
\ge he or she sees it
\ls 1

\lx ᏅᏓ
\ph nvda
\ge sun
\xv ᏅᏓ ᏥᎪᏩᏘᎭ.
\xe I see the sun.
\ls 2
\ge moon
\el A stand-in for a story that isn't for printing.
\ls 3
