# The hierarchy. Each line is:  \tag NAME [restricted] ROLE [under TAG...] [: LABEL]
\tag lx headword
\tag ge meaning under lx
\tag xv example under ge
\tag xe translation under xv
\tag ls lesson under lx ge
\tag fm form under lx ge
\tag cf reference under lx ge
\tag ph note under lx: Say
\tag nt note under lx ge xv
\tag el restricted note under lx ge xv: From the elders

# The order of the letters, first to last. Letters that are joined by = sort alike, as in Ꭰ=a.
\order Ꭰ Ꭱ Ꭲ Ꭳ Ꭴ Ꭵ
\order Ꭶ Ꭷ Ꭸ Ꭹ Ꭺ Ꭻ Ꭼ
\order Ꭽ Ꭾ Ꭿ Ꮀ Ꮁ Ꮂ
\order Ꮃ Ꮄ Ꮅ Ꮆ Ꮇ Ꮈ
\order Ꮉ Ꮊ Ꮋ Ꮌ Ꮍ Ᏽ
\order Ꮎ Ꮏ Ꮐ Ꮑ Ꮒ Ꮓ Ꮔ Ꮕ
\order Ꮖ Ꮗ Ꮘ Ꮙ Ꮚ Ꮛ
\order Ꮜ Ꮝ Ꮞ Ꮟ Ꮠ Ꮡ Ꮢ
\order Ꮣ Ꮤ Ꮥ Ꮦ Ꮧ Ꮨ Ꮩ Ꮪ Ꮫ
\order Ꮬ Ꮭ Ꮮ Ꮯ Ꮰ Ꮱ Ꮲ
\order Ꮳ Ꮴ Ꮵ Ꮶ Ꮷ Ꮸ
\order Ꮹ Ꮺ Ꮻ Ꮼ Ꮽ Ꮾ
\order Ꮿ Ᏸ Ᏹ Ᏺ Ᏻ Ᏼ
