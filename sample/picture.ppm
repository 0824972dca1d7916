P6
150 110
255
HHHHHHHHHHHHHHHHHHHHHHHHHHHHHHHHHHHHHHHHHHHHHHHHHHHHHHHHHHHHHHHHHHHHHHHHHHHHHHHHHHHHHHHHHHHHHHHHHHHHHHHHHHHHHHHHHHHHHHHHHHHHHHHHHHHHHHHHHHHHHHHHHHHHHHHHHHHHHHHHHHHHHHHHHHHHHHHHHHHHHHHHHHHHHHHHHHHHHHHHHHHHHHHHHHHHHHHHHHHHHHHHHHHHHHHHHHHHHHHHHHHHHHHHHHHHHHHHHHHHHHHHHHHHHHHHHHHHHHHHHHHHHHHHHHHHHHHHHHHHHHHHHHHHHHHHHHHHHHHHHHHHHHHHHHHHHHHHHHHHHHHHHHHHHHHHHHHHHHHHHHHHHHHHHHHHHHHHHHHHHHHHHHHHHHHHHHHHHHHHHHHHHHHHHHHHHHHHHHHHHHHHHHHHHHHHHHHHHHHHHHHHHHHHHHHHHHHHHHHHHHHHHHHHHHHHHHHHHHHHHHHHHHHHHHHHHHHHHHHHHHHHHHHHHHHHHHHHHHHHHHHHHHHHHHHHHHHHHHHHHHHHHHHHHHHHHHHHHHHHHHHHHHHHHHHHHHHHHHHHHHHHHHHHHHHHHHHHHHHHHHHHHHHHHHHHHHHHHHHHHHHHHHHHHHHHHHHHHHHHHHHHHHHHHHHHHHHHHHHHHHHHHHHHHHHHHHHHHHHHHHHHHHHHHHHHHHHHHHHHHHHHHHHHHHHHHHHHHHHHHHHHHHHHHHHHHHHHHHHHHHHHHHHHHHHHHHHHHHHHHHHHHHHHHHHHHHHHHHHHHHHHHHHHHHHHHHHHHHHHHHHHHHHHHHHHHHHHHHHHHHHHHHHHHHHHHHHHHHHHHHHHHHHHHHHHHHHHHHHHHHHHHHHHHHHHHHHHHHHHHHHHHHHHHHHHHHHHHHHHHHHHHHHHHHHHHHHHHHHHHHHHHHHHHHHHHHHHHHHHHHHHHHHHHHHHHHHHHHHHHHHHHHHHHHHHHHHHHHHHHHHHHHHHHHHHHHHHHHHHHHHHHHHHHHHHHHHHHHHHHHHHHHHHHHHHHHHHHHHHHHHHHHHHHHHHHHHHHHHHHHHHHHHHHHHHHHHHHHHHHHHHHHHHHHHHHHHHHHHHHHHHHHHHHHHHHHHHHHHHHHHHHHHHHHHHHHHHHHHHHHHHHHHHHHHHHHHHHHHHHHHHHHHHHHHHHHHHHHHHHHHHHHHHHHHHHHHHHHHHHHHHHHHHHHHHHHHHHHHHHHHHHHHHHHHHHHHHHHHHHHHHHHHHHHHHHHHHHHHHHHHHHHHHHHHHHHHHHHHHHHHHHHHHHHHHHHHHHHHHHHHHHHHHHHHHHHHHHHHHHHHHHHHHHHHHHHHHHHHHHHHHHHHHHHHHHHHHHHHHHHHHHHHHHHHHHHHHHHHHHHHHHHHHHHHHHHHHHHHHHHHHHHHHHHHHHHHHHHHHHHHHHHHHHHHHHHHHHHHHHHHHHHHHHHHHHHHHHHHHHHHHHHHHHHHHHHHHHHHHHHHHHHHHHHHHHHHHHHHHHHHHHHHHHHHHHHHHHHHHHHHHHHHHHHHHHHHHHHHHHHHHHHHHHHHHHHHHHHHHHHHHHHHHHHHHHHHHHHHHHHHHHHHHHHHHHHHHHHHHHHHHHHHHHHHHHHHHHHHHHHHHHHHHHHHHHHHHHHHHHHHHHHHHHHHHHHHHHHHHHHHHHHHHHHHHHHHHHHHHHHHHHHHHHHHHHHHHHHHHHHHHHHHHHHHHHHHHHHHHHHHHHHHHHHHHHHHHHHHHHHHHHHHHHHHHHHHHHHHHHHHHHHHHHHHHHHHHHHHHHHHHHHHHHHHHHHHHHHHHHHHHHHHHHHHHHHHHHHHHHHHHHHHHHHHHHHHHHHHHHHHHHHHHHHHHHHHHHHHHHHHHHHHHHHHHHHHHHHHHHHHHHHHHHHHHHHHHHHHHHHHHHHHHHHHHHHHHHHHHHHHHHHHHHHHHHHHHHHHHHHHHHHHHHH H H H H H H H H H H H H H H H H H H H H H H H H H H H H H H H H H H H H H H H H H H H H H H H H H H H H H H H H H H H H H H H H H H H H H H H H H H H H H H H H H H H H H H H H H H H H H H H H H H H H H H H H H H H H H H H H H H H H H H H H H H H H H H H H H H H H H H H H H H H H H H H H H H H H H H H H H H H H H H H H H H H H H H H H H H H H H H H H H H H H H H H H H H H H H H H H H H H H H H H H H H H H H H H H H H H H H H H H H H H H H H H H H H H H H H H H H H H H H H H H H H H H H H H H H H H H H H H H H H H H H H H H H H H H H H H H H H H H H H H H H H H H H H H H H H H H H H H H H H H H!H!H!H!H!H!H!H!H!H!H!H!H!H!H!H!H!H!H!H!H!H!H!H!H!H!H!H!H!H!H!H!H!H!H!H!H!H!H!H!H!H!H!H!H!H!H!H!H!H!H!H!H!H!H!H!H!H!H!H!H!H!H!H!H!H!H!H!H!H!H!H!H!H!H!H!H!H!H!H!H!H!H!H!H!H!H!H!H!H!H!H!H!H!H!H!H!H!H!H!H!H!H!H!H!H!H!H!H!H!H!H!H!H!H!H!H!H!H!H!H!H!H!H!H!H!H!H!H!H!H!H!H!H!H!H!H!H!H!H!H!H!H!H!H!H!H!H!H!H!H"H"H"H"H"H"H"H"H"H"H"H"H"H"H"H"H"H"H"H"H"H"H"H"H"H"H"H"H"H"H"H"H"H"H"H"H"H"H"H"H"H"H"H"H"H"H"H"H"H"H"H"H"H"H"H"H"H"H"H"H"H"H"H"H"H"H"H"H"H"H"H"H"H"H"H"I"H"H"H"H"H"H"H"H"H"H"H"H"H"H"H"H"H"H"H"H"H"H"H"H"H"H"H"H"H"H"H"H"H"H"H"H"H"H"H"H"H"H"H"H"H"H"H"H"H"H"H"H"H"H"H"H"H"H"H"H"H"H"H"H"H"H"H"H"H"H"H"H"H"H#I#I#I#I#I#I#I#I#I#I#I#I#IUWiŒŠŒŠŒŠUWi#I#I#I#I#I#I#I#I#I#I#I#I#I#I#I#I#I#I#I#I#I#I#I#I#I#I#I#I#I#I#I#I#I#I#I#I#I#I#I#I#I#I#I#I#I#I#I#I#I#I#I#I#I#I#I#I#I$I %J"'J &J!'J#I#I#I#I#I#I#I#I#I#I#I#I#I#I#I#I#I#I#I#I#I#I#I#I#I#I#I#I#I#I#I#I#I#I#I#I#I#I#I#I#I#I#I#I#I#I#I#I#I#I#I#I#I#I#I#I#I#I#I#I#I#I#I#I#I#I#I#I#I#I$I$I$I$I$I$I$I$I$I$I$IŽŒŠÿöÌÿöÌÿöÌÿöÌÿöÌÿöÌÿöÌŽŒŠ$I$I$I$I$I$I$I$I$I$I$I$I$I$I$I$I$I$I$I$I$I$I$I$I$I$I$I$I$I$I$I$I$I$I$I$I$I$I$I$I$I$I$I$I$I$I$I$I$I$I$I$I$I$I$I$I!&J#(K%*K'+L)-M+/N)-M'+L#(J$I$I$I$I$I$I$I$I$I$I$I$I$I$I$I$I$I$I$I$I$I$I$I$I$I$I$I$I$I$I$I$I$I$I$I$I$I$I$I$I$I$I$I$I$I$I$I$I$I$I$I$I$I$I$I$I$I$I$I$I$I$I$I$I$I $I $I $I $I $I $I $I $I $I $IÇÁ«ÿöÌÿöÌÿöÌÿöÌÿöÌÿöÌÿöÌÿöÌÿöÌÇÁ« $I $I $I $I $I $I $I $I $I $I $I $I $I $I $I $I $I $I $I $I $I $I $I $I $I $I $I $I $I $I $I $I $I $I $I $I $I $I $I $I $I $I $I $I $I $I $I $I $I $I $I $I $I $I!%I#'J%)K'*K),L+.M-0N/1O13O35P47Q13O,/N&*K $I $I $I $I $I $I $I $I $I $I $I $I $I $I $I $I $I $I $I $I $I $I $I $I $I $I $I $I $I $I $I $I $I $I $I $I $I $I $I $I $I $I $I $I $I $I $I $I $I $I $I $I $I $I $I $I $I $I $I $I $I"%I"%I"%I"%I"%I"%I"%I"%I"%IÇÁ«ÿöÌÿöÌÿöÌÿöÌÿöÌÿöÌÿöÌÿöÌÿöÌÿöÌÿöÌÇÁ«"%I"%I"%I"%I"%I"%I"%I"%I"%I"%I"%I"%I"%I"%I"%I"%I"%I"%I"%I"%I"%I"%I"%I"%I"%I"%I"%I"%I"%I"%I"%I"%I"%I"%I"%I"%I"%I"%I"%I"%I"%I"%I"%I"%I"%I"%I"%I"%I"%I"%I"%I"%I"%I#&I%(J'*K(+L*-L,/M.1N02O24O46P67Q89R:;R<=S>>T89R24O*-L"%I"%I"%I"%I"%I"%I"%I"%I"%I"%I"%I"%I"%I"%I"%I"%I"%I"%I"%I"%I"%I"%I"%I"%I"%I"%I"%I"%I"%I"%I"%I"%I"%I"%I"%I"%I"%I"%I"%I"%I"%I"%I"%I"%I"%I"%I"%I"%I"%I"%I"%I"%I"%I"%I"%I"%I"%I#&I#&I#&I#&I#&I#&I#&I#&I‘ŽŠÿöÌÿöÌÿöÌÿöÌÿöÌÿöÌÿöÌÿöÌÿöÌÿöÌÿöÌÿöÌÿöÌ‘ŽŠ#&I#&I#&I#&I#&I#&I#&I#&I#&I#&I#&I#&I#&I#&I#&I#&I#&I#&I#&I#&I#&I#&I#&I#&I#&I#&I#&I#&I#&I#&I#&I#&I#&I#&I#&I#&I#&I#&I#&I#&I#&I#&I#&I#&I#&I#&I#&I#&I#&I#&I#&I#&I$'I&)J(+K*,L,.M.0M01N23O45P67P88Q::R<<S==S??TAAUCCVEDVGFWIHX78Q89Q#&I#&I#&I#&I#&I#&I#&I#&I#&I#&I#&I#&I#&I#&I#&I#&I#&I#&I#&I#&I#&I#&I#&I#&I#&I#&I#&I#&I#&I#&I#&I#&I#&I#&I#&I#&I#&I#&I#&I#&I#&I#&I#&I#&I#&I#&I#&I#&I#&I#&I#&I#&I#&I%'I%'I%'I%'I%'I%'I%'I%'IÿöÌÿöÌÿöÌÿöÌÿöÌÿöÌÿöÌÿöÌÿöÌÿöÌÿöÌÿöÌÿöÌÿöÌÿöÌ%'I%'I%'I%'I%'I%'I%'I%'I%'I%'I%'I%'I%'I%'I%'I%'I%'I%'I%'I%'I%'I%'I%'I%'I%'I%'I%'I%'I%'I%'I%'I%'I%'I%'I%'I%'I%'I%'I%'I%'I%'I%'I%'I%'I%'I%'I%'I%'I%'I%'I%'I%'I&(J(*J*,K,-L./M01M22N44O66P88P99Q;;R==S?>TA@TCBUECVGEWIGWKIXMJYNLZPNZRO[=<S>=S%'I%'I%'I%'I%'I%'I%'I%'I%'I%'I%'I%'I%'I%'I%'I%'I%'I%'I%'I%'I%'I%'I%'I%'I%'I%'I%'I%'I%'I%'I%'I%'I%'I%'I%'I%'I%'I%'I%'I%'I%'I%'I%'I%'I%'I%'I%'I%'I%'I'(I'(I'(I'(I'(I'(I'(I]\jÿöÌÿöÌÿöÌÿöÌÿöÌÿöÌÿöÌÿöÌÿöÌÿöÌÿöÌÿöÌÿöÌÿöÌÿöÌ]\j'(I'(I'(I'(I'(I'(I'(I'(I'(I'(I'(I'(I'(I'(I'(I'(I'(I'(I'(I'(I'(I'(I'(I'(I'(I'(I'(I'(I'(I'(I'(I'(I'(I'(I'(I'(I'(I'(I'(I'(I'(I'(I'(I'(I'(I'(I'(I'(I'(I'(I'(I()J*+K,-K..L00M22N43N65O77P99Q;:Q=<R?>SA?TCATECUGDVHFWJHWLIXNKYPMZROZTP[VR\XT]ZU][W^BATCAU'(I'(I'(I'(I'(I'(I'(I'(I'(I'(I'(I'(I'(I'(I'(I'(I'(I'(I'(I'(I'(I'(I'(I'(I'(I'(I'(I'(I'(I'(I'(I'(I'(I'(I'(I'(I'(I'(I'(I'(I'(I'(I'(I'(I'(I)*J)*J)*J)*J)*J)*J)*J”‹ÿöÌÿöÌÿöÌÿöÌÿöÌÿöÌÿöÌÿöÌÿöÌÿöÌÿöÌÿöÌÿöÌÿöÌÿöÌ”‹)*J)*J)*J)*J)*J)*J)*J)*J)*J)*J)*J)*J)*J)*J)*J)*J)*J)*J)*J)*J)*J)*J)*J)*J)*J)*J)*J)*J)*J)*J)*J)*J)*J)*J)*J)*J)*J)*J)*J)*J)*J)*J)*J)*J)*J)*J)*J)*J)*J)*J)*J**J,,K..K00L21M43N65N86O98P;:Q=;R?=RA?SC@TEBUGDUHEVJGWLIXNJXPLYRNZTO[VQ[WS\YT][V^]X^_Y_a[`c]ad_aWR\IFV98P)*J)*J)*J)*J)*J)*J)*J)*J)*J)*J)*J)*J)*J)*J)*J)*J)*J)*J)*J)*J)*J)*J)*J)*J)*J)*J)*J|,=)*J)*J)*J)*J)*J)*J)*J)*J)*J)*J)*J)*J,+J,+J,+J,+J,+J,+J,+J•‹ÿöÌÿöÌÿöÌÿöÌÿöÌÿöÌÿöÌÿöÌÿöÌÿöÌÿöÌÿöÌÿöÌÿöÌÿöÌ•‹,+J,+J,+J,+J,+J,+J,+J,+J,+J,+J,+J,+J,+J,+J,+J,+J,+J,+J,+J,+J,+J,+J,+J,+J,+J,+J,+J,+J,+J,+J,+J,+J,+J,+J,+J,+J,+J,+J,+J,+J,+J,+J,+J,+J,+J,+J,+J,+J,+J,+J,+J-,J.-K0/L21L42M64N86O:7O;9P=;Q?<RA>RC@SEATGCUHEUJFVLHWNJXPKXRMYTOZUP[WR[YT\[U]]W^_Y_`Z_b\`d^af_bhabjcclddmfe^X^NJX=;Q,+J,+J,+J,+J,+J,+J,+J,+J,+J,+J,+J,+J,+J,+J,+J,+J,+J,+J,+J,+J,+J,+J¦.6Ð00¦.6,+J,+J,+J,+J,+J,+J,+J,+J,+J,+J,+J.,J.,J.,J.,J.,J.,J.,J–‘‹ÿöÌÿöÌÿöÌÿöÌÿöÌÿöÌÿöÌÿöÌÿöÌÿöÌÿöÌÿöÌÿöÌÿöÌÿöÌ–‘‹.,J.,J.,J.,J.,J.,J.,J.,J.,J.,J.,J.,J.,J.,J.,J.,J.,J.,J.,J.,J.,J.,J.,J.,J.,J.,J.,J.,J.,J.,J.,J.,J.,J.,J.,J.,J.,J.,J.,J.,J.,J.,J.,J.,J.,J.,J.,J.,J.,J.,J.,J/-J1/K20L42M63M85N:7O<8P=:P?<QA=RC?SEASGBTHDUJFVLGVNIWPKXRLYSNYUPZWQ[YS\[U\]V]_X^`Z_b[_d]`f_ah`bjbbkdcmedogeqiesjfulgvnhe^aTNZA>R.,J.,J.,J.,J.,J.,J.,J.,J.,J.,J.,J.,J.,J.,J.,J.,J.,J§/6Ð00Ð00Ð00§/6.,J.,J.,J.,J.,J.,J.,J.,J.,J.,J0-J0-J0-J0-J0-J0-J0-Jd_jÿöÌÿöÌÿöÌÿöÌÿöÌÿöÌÿöÌÿöÌÿöÌÿöÌÿöÌÿöÌÿöÌÿöÌÿöÌd_j0-J0-J0-J0-J0-J0-J0-J0-J0-J0-J0-J0-J0-J0-J0-J0-J0-J0-J0-J0-J0-J0-J0-J0-J0-J0-J0-J0-J0-J0-J0-J0-J0-J0-J0-J0-J0-J0-J0-J0-J0-J0-J0-J0-J0-J0-J0-J0-J0-J0-J0-J1.K30K51L73M85N:6N<8O>:P@;QA=QC?RE@SGBTIDTKEULGVNHWPJWRLXTMYUOZWQZYR[[T\]V]^W]`Y^b[_d\`f^`h`aiabkccmdcofdqheriftkfvmgxnhzpi|ri}sjukwlYS[ZT\0-J0-J0-J0-J0-J0-J0-J0-J0-J0-J0-J0-J¨/6Ð00Ð00Ð00Ð00Ð00¨/60-J0-J0-J0-J0-J0-J0-J0-J0-J3/J3/J3/J3/J3/J3/J3/J3/JÿöÌÿöÌÿöÌÿöÌÿöÌÿöÌÿöÌÿöÌÿöÌÿöÌÿöÌÿöÌÿöÌÿöÌÿöÌ3/J3/J3/J3/J3/J3/J3/J3/J3/J3/J3/J3/J3/J3/J3/J3/J3/J3/J3/J3/J3/J3/J3/J3/J3/J3/J3/J3/J3/J3/J3/J3/J3/J3/J3/J3/J3/J3/J3/J3/J3/J3/J3/J3/J3/J3/J3/J3/J3/J3/J3/J3/J3/K51K73L94M;6N<8N>9O@;PB=QD>QE@RGASICTKETMFUNHVPJWRKWTMXVOYWPZYRZ[S[]U\_W]`X]bZ^d\_f]`h_`iaakbbmdcoecqgdrietjfvlfxngyoh{qi}sitjvk‚wl„yl†{mˆ|nŠ~o_W]`X]3/J3/J3/J3/J3/J3/J3/JZ/D´]BçŒHçŒHçŒHçŒHçŒH´]BZ/D3/J3/J3/J3/J3/J3/J3/J3/J50K50K50K50K50K50K50K50Kš“‹ÿöÌÿöÌÿöÌÿöÌÿöÌÿöÌÿöÌÿöÌÿöÌÿöÌÿöÌÿöÌÿöÌš“‹50K50K50K50K50K50K50K50K50K50K50K50K50K50K50K50K50K50K50K50K50K50K50K50K50K50K50K50K50K50K50K50K50K50K50K50K50K50K50K50K50K50K50K50K50K50K50K50K50K50K50K50K61K82L:4L;6M=7N?9OA;OB<PD>QF?RHARICSKDTMFUOHUQIVRKWTLXVNXXPYYQZ[S[]U[_V\aX]bY^d[^f]_h^`i`akbamcboecpfdrhdtjevkfxmgyng{ph}risj€uj‚wk„xl†zmˆ{m‰}n‹o€p‚p„q’…rd[_e\_50K50K50K50KšŒUÿè`ÿè`ÿè`ÿè`ÿè`šŒU50K50K50K50K50K50K50K50K50K81K81K81K81K81K81K81K81K81KÍÅ«ÿöÌÿöÌÿöÌÿöÌÿöÌÿöÌÿöÌÿöÌÿöÌÿöÌÿöÌÍÅ«81K81K81K81K81K81K81K81K81K81K81K81K81K81K81K81K81K81K81K81K81K81K81K81K81K81K81K81K81K81K81K81K81K81K81K81K81K81K81K81K81K81K81K81K81K81K81K81K81K81K81K81K81K92K:4L<5M>7M@9NA:OC<PE=PG?QHARJBSLDSNFTOGUQIVSJVULWVNXXOYZQY\RZ]T[_V\aW\cY]dZ^f\^h^_j_`kaamcaodbqfcrgdtidvkexlfyng{og}qhsi€tj‚vj„wk†yl‡{m‰|m‹~n€oŽpƒp’„q”†r•ˆs—‰s™‹t›Œuƒwkk`aµ¤`ÿè`ÿè`ÿè`ÿè`ÿè`›ŒU81K81K81K81K81K81K81K81K81K:3K:3K:3K:3K:3K:3K:3K:3K:3K:3KÎÅ«ÿöÌÿöÌÿöÌÿöÌÿöÌÿöÌÿöÌÿöÌÿöÌÎÅ«:3K:3K:3K:3K:3K:3K:3K:3K:3K:3K:3K:3K:3K:3K:3K:3K:3K:3K:3K:3K:3K:3K:3K:3K:3K:3K:3K:3K:3K:3K:3K:3K:3K:3K:3K:3K:3K:3K:3K:3K:3K:3K:3K:3K:3K:3K:3K:3K:3K:3K:3K:3K:3K:3K;4K=5L?7M@8NB:ND<OF=PG?QI@QKBRLDSNETPGTRHUSJVULVWMWYOXZPY\RY^TZ_U[aW\cX\eZ]f\^h]_j__l``mbaodbqebrgcthdvjexleymf{og}phrh€ti‚uj„wk…xk‡zl‰|m‹}nŒnŽ€o‚p’„q“…q•‡r—ˆs˜ŠsšŒtœužvŸvÐ½kÿè`ÿè`ÿè`ÿè`ÿè`œU:3K:3K:3K:3K:3K:3K:3K:3K:3K=4K=4K=4K=4K=4K=4K=4K=4K=4K=4K=4Kž•‹ÿöÌÿöÌÿöÌÿöÌÿöÌÿöÌÿöÌž•‹=4K=4K=4K=4K=4K=4K=4K=4K=4K=4K=4K=4K=4K=4K=4K=4K=4K=4K=4K=4K=4K=4K=4K=4K=4K=4K=4K=4K=4K=4K=4K=4K=4K=4K=4K=4K=4K=4K=4K=4K=4K=4K=4K=4K=4K=4K=4K=4K=4K=4K=4K=4K=4K=4K=4K>5L@7LA8MC:NE;OG=OH?PJ@QLBQMCROESQGTRHTTJUVKVXMWYOW[PX]RY^SZ`UZbV[cX\eZ]g[]i]^j^_l``nb`ocaqebsfcthcvidxkezmf{nf}pgqh€sh‚ui„vj…xk‡yk‰{l‹|mŒ~nŽ€no‘ƒp“„q•†q–ˆrtil`_m``ma`=4K=4KžŽUÿè`ÿè`ÿè`ÿè`ÿè`žŽU=4K=4K=4K=4K=4K=4K=4K=4K=4K@6K@6K@6K@6K@6K@6K@6K@6K@6K@6K@6K@6K@6Kpfk –‹ –‹ –‹pfk@6K@6K@6K@6K@6K@6K@6K@6K@6K@6K@6K@6K@6K@6K@6K@6K@6K@6K@6K@6K@6K@6K@6K@6K@6K@6K@6K@6K@6K@6K@6K@6K@6K@6K@6K@6K@6K@6K@6K@6K@6K@6K@6K@6K@6K@6K@6K@6K@6K@6K@6K@6K@6K@6K@6K@6K@6KA7LC8MD:MF;NH=OI?OK@PMBQNCRPERRFSSHTUJUWKUXMVZNW\PX]QX_SYaUZbV[dX[fY\g[]i\^k^^l`_na`pc`qdasfbugcvicxkdzle|nf}ofqgrh‚ti„vi†wj‡yk‰zl‹|lŒ}mg[]h[]i\]UIU@6K@6K@6K@6K@6K@6K@6K@6K@6KŸUÿè`ÿè`ÿè`ÿè`ÿè`ŸU@6K@6K@6K@6K@6K@6K@6K@6K@6KC8LC8LC8LC8LC8LC8LC8LC8LC8LC8LC8LC8LC8LC8LC8LC8LC8LC8LC8LC8LC8LC8LC8LC8LC8LC8LC8LC8LC8LC8LC8LC8LC8LC8LC8LC8LC8LC8LC8LC8LC8LC8LC8LC8LC8LC8LC8LC8LC8LC8LC8LC8LC8LC8LC8LC8LC8LC8LC8LC8LC8LC8LC8LC8LC8LC8LC8LC8LC8LC8LC8LC8LC8LC8LC8LD8LE:MG;MI=NJ?OL@PNBPOCQQERSFSTHSVITXKUYMV[NV]PW^QX`SYaTYcVZeW[fY\h[\j\]k^^m_^oa_pb`rdateaugbwicyjdzld|me~ofpgrgsdadVZdW[eX[THSC8LC8LC8LC8LC8LC8LC8LC8LC8LC8LC8LC8LC8LC8LC8LC8L¡Vÿè`ÿè`ÿè`ÿè`ÿè`¡VC8LC8LC8LC8LC8LC8LC8LC8LC8LF9LF9LF9LF9LF9LF9LF9LF9LF9LF9LF9LF9LF9LF9LF9LF9LF9LF9LF9LF9LF9LF9LF9LF9LF9LF9LF9LF9LF9LF9LF9LF9LF9LF9LF9LF9LF9LF9LF9LF9LF9LF9LF9LF9LF9LF9LF9LF9LF9LF9LF9LF9LF9LF9LF9LF9LF9LF9LF9LF9LF9LF9LF9LF9LF9LF9LF9LF9LF9LF9LF9LF9LF9LF9LF9LG:LH;MJ=NL?NM@OOBPQCQREQTFRUHSWITYKTZLU\NV^PW_QWaSXbTYdVYfWZgY[iZ\j\\l]]n_^oa_qb_sd`teavgbwhb`RW`RXaSXbTYF9LF9LF9LF9LF9LF9LF9LF9LF9LF9LF9LF9LF9LF9LF9LF9LF9LF9LF9LF9LF9LF9LF9LF9LöðèöðèöðèöðèöðèöðèöðèF9LF9LF9LF9LF9LF9LF9LF9LF9LI;LI;LI;LI;LI;LI;LI;LI;LI;LI;LI;LI;LI;LI;LI;LI;LI;LI;LI;LI;LI;LI;LI;LI;LI;LI;LI;LI;LI;LI;LI;LI;LI;LI;LI;LI;LI;LI;LI;LI;LI;LI;LI;LI;LI;LI;LI;LI;LI;LI;LI;LI;LI;LI;LI;LI;LI;LI;LI;LI;LI;LI;LI;LI;LI;LI;LI;LI;LI;LI;LI;LI;LI;LI;LI;LJ<LK=MM?NO@OPBORCPSEQUFRWHRXISZKT[LU]NU_OV`QWbSWcTXeVYgWZhYZjZ[k\\m]]o_]]NU^NU^OVTEQI;LI;LI;LI;LI;LI;LI;LI;LI;LI;LI;LI;LI;LI;LI;LI;LI;LI;LI;LI;LI;LI;LI;LI;LI;LI;LI;LI;LI;LI;LI;LöðèöðèöðèöðèöðèöðèöðèI;LI;LI;LI;LI;LI;LI;LI;LI;LL=LL=LL=LL=LL=LL=LL=LL=LL=LL=LL=LL=LL=LL=LL=LL=LL=LL=LL=LL=LL=LL=LL=LL=LL=LL=LL=LL=LL=LL=LL=LL=LL=LL=LL=LL=LL=LL=LL=LL=LL=LL=LL=LL=LL=LL=LL=LL=LL=LL=LL=LL=LL=LL=LL=LL=LL=LL=LL=LL=LL=LL=LL=LL=LL=LL=LL=LL=LL=LL=LL=LL=LL=LL=LL=LM=MO?MP@NRBOSCPUEPVFQXHRZIS[KS]LT^NU`PVaQVcSWeTX`OUZJS[KS\KTL=LL=LL=LL=LL=LL=LL=LL=LL=LL=LL=LL=LL=LL=LL=LL=LL=LL=LL=LL=LL=LL=LL=LL=LL=LL=LL=LL=LL=LL=LL=LL=LL=LL=LL=LL=LL=LL=LL=LöðèöðèöðèöðèöðèöðèöðèL=LL=LL=LL=LL=LL=LL=LL=LL=LP>MP>MP>MP>MP>MP>MP>MP>MP>MP>MP>MP>MP>MP>MP>MP>MP>MP>MP>MP>MP>MP>MP>MP>MP>MP>MP>MP>MP>MP>MP>MP>MP>MP>MP>MP>MP>MP>MP>MP>MP>MP>MP>MP>MP>MP>MJ7>D/0P>MP>MP>MP>MP>MP>MP>MP>MP>MP>MP>MP>MP>MP>MP>MP>MP>MP>MP>MP>MP>MP>MP>MP>MP>MP>MP>MP?MRANSBNUDOVEPXGQZHQ[JR]KSWFPXFPXGQYHQP>MP>MP>MP>MP>MP>MP>MP>MP>MP>MP>MP>MP>MP>MP>MP>MP>MP>MP>MP>MP>MP>MP>MP>MP>MP>MP>MP>MP>MP>MP>MP>MP>MP>MP>MP>MP>MP>MP>MP>MP>MP>MP>MP>MP>MyksöðèöðèöðèöðèöðèöðèöðèyksP>MP>MP>MP>MP>MP>MP>MP>MS@MS@MS@MS@MS@MS@MS@MS@MS@MS@MS@MS@MS@MS@MS@MS@MS@MS@MS@MS@MS@MS@MS@MS@MS@MS@MS@MS@MS@MS@MS@MS@MS@MS@MS@MS@MS@MS@MS@MS@MS@MS@MS@MS@MS@MS@MF00: S@MS@MS@MS@MS@MS@MS@MS@MS@MS@MS@MS@MS@MS@MS@MS@MS@MS@MS@MS@MS@MS@MS@MS@MS@MS@MS@MTAMUBNUBNVCNVDOUBNS@MS@MS@MS@MS@MS@MS@MS@MS@MS@MS@MS@MS@MS@MS@MS@MS@MS@MS@MS@MS@MS@MS@MS@MS@MS@MS@MS@MS@MS@MS@MS@MS@MS@MS@MS@MS@MS@MS@MS@MS@MS@MS@MS@MS@MS@MS@MS@MS@MS@MS@MS@M¤˜šöðèöðèöðèöðèöðèöðèöðè¤˜šS@MS@MS@MS@MS@MS@MS@MS@MVBMVBMVBMVBMVBMVBMVBMVBMVBMVBMVBMVBMVBMVBMVBMVBMVBMVBMVBMVBMVBMVBMVBMVBMVBMVBMVBMVBMVBMVBMVBMVBMVBMVBMVBMVBMVBMVBMVBMVBMVBMVBMVBMVBMVBMnsH10: VBMVBMVBMVBMVBMVBMVBMVBMVBMVBMVBMVBMVBMVBMVBMVBMVBMVBMVBMVBMVBMVBMVBMVBMVBMVBMVBMVBMVBMVBMVBMVBMVBMVBMVBMVBMVBMVBMVBMVBMVBMVBMVBMVBMVBMVBMVBMVBMVBMVBMVBMVBMVBMVBMVBMVBMVBMVBMVBMVBMVBMVBMVBMVBMVBMVBMVBMVBMVBMVBMVBMVBMVBMVBMVBMVBMVBMVBMVBMVBMVBMVBMVBMVBMVBM¦™šöðèöðèöðèöðèöðèöðèöðè¦™šVBMVBMVBMVBMVBMVBMVBMVBMZDMZDMZDMZDMZDMZDMZDMZDMZDMZDMZDMZDMZDMZDMZDMZDMZDMZDMZDMZDMZDMZDMZDMZDMZDMZDMZDMZDMZDMZDMZDMZDMZDMZDMZDMZDMZDMZDMZDMZDMZDMZDMZDMZDMZDMª›˜J20: ZDMZDMZDMZDMZDMZDMZDMZDMZDMZDMZDMZDMZDMZDMZDMZDMZDMZDMZDMZDMZDMZDMZDMZDMZDMZDMZDMZDMZDMZDMZDMZDMZDMZDMZDMZDMZDMZDMZDMZDMZDMZDMZDMZDMZDMZDMZDMZDMZDMZDMZDMZDMZDMZDMZDMZDMZDMZDMZDMZDMZDMZDMZDMZDMZDMZDMZDMZDMZDMZDMZDMZDMZDMZDMZDMZDMZDMZDMZDMZDMZDMZDMZDMZDMZDM¨ššöðèöðèöðèöðèöðèöðèöðè¨ššZDMZDMZDMZDMZDMZDMZDMZDM^FN^FN^FN^FN^FN^FN^FN^FN^FN^FN^FN^FN^FN^FN^FN^FN^FN^FN^FN^FN^FN^FN^FN^FN^FN^FN^FN^FN^FN^FN^FN^FN^FN^FN^FN^FN^FN^FN^FN^FN^FN^FN^FN^FN^FNûóäL31: …qs^FN^FN^FN^FN^FN^FN^FN^FN^FN^FN^FN^FN^FN^FN^FN^FN^FN^FN^FN^FN^FN^FN^FN^FN^FN^FN^FN^FN^FN^FN^FN^FN^FN^FN^FN^FN^FN^FN^FN^FN^FN^FN^FN^FN^FN^FN^FN^FN^FN^FN^FN^FN^FN^FN^FN^FN^FN^FN^FN^FN^FN^FN^FN^FN^FN^FN^FN^FN^FN^FN^FN^FN^FN^FN^FN^FN^FN^FN^FN^FN^FN^FN^FN^FN kmãŒãŒãŒãŒãŒãŒãŒ km^FN^FN^FN^FN^FN^FN^FN^FNaHNaHNaHNaHNaHNaHNaHNaHNaHNaHNaHNaHNaHNaHNaHNaHNaHNaHNaHNaHNaHNaHNaHNaHNaHNaHNaHNaHNaHNaHNaHNaHNaHNaHNaHNaHNaHNaHNaHNaHNaHNaHNaHNaHN®™ûóäM41: ®™‡ssaHNaHNaHNaHNaHNaHNaHNaHNaHNaHNaHNaHNaHNaHNaHNaHNaHNaHNaHNaHNaHNaHNaHNaHNaHNaHNaHNaHNaHNaHNaHNaHNaHNaHNaHNaHNaHNaHNaHNaHNaHNaHNaHNaHNaHNaHNaHNaHNaHNaHNaHNaHNaHNaHNaHNaHNaHNaHNaHNaHNaHNaHNaHNaHNaHNaHNaHNaHNaHNaHNaHNaHNaHNaHNaHNaHNaHNaHNaHNaHNaHNaHNaHN˜<?Ð00Ð00Ð00Ð00Ð00Ð00Ð00˜<?aHNaHNaHNaHNaHNaHNaHNaHNeJNeJNeJNeJNeJNeJNeJNeJNeJNeJNeJNeJNeJNeJNeJNeJNeJNeJNeJNeJNeJNeJNeJNeJNeJNeJNeJNeJNeJNeJNeJNeJNeJNeJNeJNeJNeJNeJNeJNeJNeJNeJNeJNeJNÕÈ¾ûóäO51: °ž™ÕÈ¾eJNeJNeJNeJNeJNeJNeJNeJNeJNeJNeJNeJNeJNeJNeJNeJNeJNeJNeJNeJNeJNeJNeJNeJNeJNeJNeJNeJNeJNeJNeJNeJNeJNeJNeJNeJNeJNeJNeJNeJNeJNeJNeJNeJNeJNeJNeJNeJNeJNeJNeJNeJNeJNeJNeJNeJNeJNeJNeJNeJNeJNeJNeJNeJNeJNeJNeJNeJNeJNeJNeJNeJNeJNeJNeJNeJNeJNeJNeJNeJNeJNeJNeJNš=?Ð00Ð00Ð00Ð00Ð00Ð00Ð00š=?eJNeJNeJNeJNeJNeJNeJNeJNiLOiLOiLOiLOiLOiLOiLOiLOiLOiLOiLOiLOiLOiLOiLOiLOiLOiLOiLOiLOiLOiLOiLOiLOiLOiLOiLOiLOiLOiLOiLOiLOiLOiLOiLOiLOiLOiLOiLOiLOiLOiLOiLOvtûóäûóäQ61: ²Ÿ™ûóäiLOiLOiLOiLOiLOiLOiLOiLOiLOiLOiLOiLOiLOiLOiLOiLOiLOiLOiLOiLOiLOiLOiLOiLOiLOiLOiLOiLOiLOiLOiLOiLOiLOiLOiLOiLOiLOiLOiLOiLOiLOiLOiLOiLOiLOiLOiLOiLOiLOiLOiLOiLOiLOiLOiLOiLOiLOiLOiLOiLOiLOiLOiLOiLOiLOiLOiLOiLOiLOiLOiLOiLOiLOiLOiLOiLOiLOiLOiLOiLOiLOiLOiLOœ>?Ð00Ð00Ð00Ð00Ð00Ð00Ð00œ>?iLOiLOiLOiLOiLOiLOiLOiLOmNOmNOmNOmNOmNOmNOmNOmNOmNOmNOmNOmNOmNOmNOmNOmNOmNOmNOmNOmNOmNOmNOmNOmNOmNOmNOmNOmNOmNOmNOmNOmNOmNOmNOmNOmNOmNOmNOmNOmNOmNOmNOmNO´ ™ûóäûóäS71: ´ ™ûóä´ ™mNOmNOmNOmNOmNOmNOmNOmNOmNOmNOmNOmNOmNOmNOmNOmNOmNOmNOmNOmNOmNOmNOmNOmNOmNOmNOmNOmNOmNOmNOmNOmNOmNOmNOmNOmNOmNOmNOmNOmNOmNOmNOmNOmNOmNOmNOmNOmNOmNOmNOmNOmNOmNOmNOmNOmNOmNOmNOmNOmNOmNOmNOmNOmNOmNOmNOmNOmNOmNOmNOmNOmNOmNOmNOmNOmNOmNOmNOmNOmNOmNOmNOÐ00Ð00Ð00Ð00Ð00Ð00Ð00Ð00Ù`^mNOmNOmNOmNOmNOmNOmNOmNOqQOqQOqQOqQOqQOqQOqQOqQOqQOqQOqQOqQOqQOqQOqQOqQOqQOqQOqQOqQOqQOqQOqQOqQOqQOqQOqQOqQOqQOqQOqQOqQOqQOqQOqQOqQOqQOqQOqQOqQOqQOqQOqQOûóäûóäûóäU81: ¶¢™ûóäûóäqQOqQOqQOqQOqQOqQOqQOqQOqQOqQOqQOqQOqQOqQOqQOqQOqQOqQOqQOqQOqQOqQOqQOqQOqQOqQOqQOqQOqQOqQOqQOqQOqQOqQOqQOqQOqQOqQOqQOqQOqQOqQOqQOqQOqQOqQOqQOqQOqQOqQOqQOqQOqQOqQOqQOqQOqQOqQOqQOqQOqQOqQOqQOqQOqQOqQOqQOqQOqQOqQOqQOqQOqQOqQOqQOqQOqQOqQOqQOqQOqQOqQOÐ00Ð00Ð00Ð00Ð00Ð00Ð00Ð00Ð00qQOqQOqQOqQOqQOqQOqQOqQOuSPuSPuSPuSPuSPuSPuSPuSPuSPuSPuSPuSPuSPuSPuSPuSPuSPuSPuSPuSPuSPuSPuSPuSPuSPuSPuSPuSPuSPuSPuSPuSPuSPuSPuSPuSPuSPuSPuSPuSPuSPuSP¸£šûóäûóäûóäW92: ¸£šûóäûóä¸£šuSPuSPuSPuSPuSPuSPuSPuSPuSPuSPuSPuSPuSPuSPuSPuSPuSPuSPuSPuSPuSPuSPuSPuSPuSPuSPuSPuSPuSPuSPuSPuSPuSPuSPuSPuSPuSPuSPuSPuSPuSPuSPuSPuSPuSPuSPuSPuSPuSPuSPuSPuSPuSPuSPuSPuSPuSPuSPuSPuSPuSPuSPuSPuSPuSPuSPuSPuSPuSPuSPuSPuSPuSPuSPuSPuSPuSPuSPuSPuSPuSPÐ00Ð00Ð00Ð00Ð00Ð00Ð00Ð00Ð00uSPuSPuSPuSPuSPuSPuSPuSPyUPyUPyUPyUPyUPyUPyUPyUPyUPyUPyUPyUPyUPyUPyUPyUPyUPyUPyUPyUPyUPyUPyUPyUPyUPyUPyUPyUPyUPyUPyUPyUPyUPyUPyUPyUPyUPyUPyUPyUPyUPyUPÚË¿ûóäûóäûóäY:2: º¤šûóäûóäûóäyUPyUPyUPyUPyUPyUPyUPyUPyUPyUPyUPyUPyUPyUPyUPyUPyUPyUPyUPyUPyUPyUPyUPyUPyUPyUPyUPyUPyUPyUPyUPyUPyUPyUPyUPyUPyUPyUPyUPyUPyUPyUPyUPyUPyUPyUPyUPyUPyUPyUPyUPyUPyUPyUPyUPyUPyUPyUPyUPyUPyUPyUPyUPyUPyUPyUPyUPyUPyUPyUPyUPyUPyUPyUPyUPyUPyUPyUPyUPyUPyUPÐ00Ð00Ð00Ð00Ð00Ð00Ð00Ð00Ð00yUPyUPyUPyUPyUPyUPyUPyUP~XP~XP~XP~XP~XP~XP~XP~XP~XP~XP~XP~XP~XP~XP~XP~XP~XP~XP~XP~XP~XP~XP~XP~XP~XP~XP~XP~XP~XP~XP~XP~XP~XP~XP~XP~XP~XP~XP~XP~XP~XP~uûóäûóäûóäûóä\<2: ¼¥šûóäûóäûóä¼¥š~XP~XP~XP~XP~XP~XP~XP~XP~XP~XP~XP~XP~XP~XP~XP~XP~XP~XP~XP~XP~XP~XP~XP~XP~XP~XP~XP~XP~XP~XP~XP~XP~XP~XP~XP~XP~XP~XP~XP~XP~XP~XP~XP~XP~XP~XP~XP~XP~XP~XP~XP~XP~XP~XP~XP~XP~XP~XP~XP~XP~XP~XP~XP~XP~XP~XP~XP~XP~XP~XP~XP~XP~XP~XP~XP~XP~XP~XP~XP~XPöðèöðèöðèöðèöðèöðèöðèöðèöðè~XP~XP~XP~XP~XP~XP~XP~XP‚ZQ‚ZQ‚ZQ‚ZQ‚ZQ‚ZQ‚ZQ‚ZQ‚ZQ‚ZQ‚ZQ‚ZQ‚ZQ‚ZQ‚ZQ‚ZQ‚ZQ‚ZQ‚ZQ‚ZQ‚ZQ‚ZQ‚ZQ‚ZQ‚ZQ‚ZQ‚ZQ‚ZQ‚ZQ‚ZQ‚ZQ‚ZQ‚ZQ‚ZQ‚ZQ‚ZQ‚ZQ‚ZQ‚ZQ‚ZQ‚ZQ¾¦šûóäûóäûóäûóä^=2: ¾¦šûóäûóäûóäÜÌ¿‚ZQ‚ZQ‚ZQ‚ZQ‚ZQ‚ZQ‚ZQ‚ZQ‚ZQ‚ZQ‚ZQ‚ZQ‚ZQ‚ZQ‚ZQ‚ZQ‚ZQ‚ZQ‚ZQ‚ZQ‚ZQ‚ZQ‚ZQ‚ZQ‚ZQ‚ZQ‚ZQ‚ZQ‚ZQ‚ZQ‚ZQ‚ZQ‚ZQ‚ZQ‚ZQ‚ZQ‚ZQ‚ZQ‚ZQ‚ZQ‚ZQ‚ZQ‚ZQ‚ZQ‚ZQ‚ZQ‚ZQ‚ZQ‚ZQ‚ZQ‚ZQ‚ZQ‚ZQ‚ZQ‚ZQ‚ZQ‚ZQ‚ZQ‚ZQ‚ZQ‚ZQ‚ZQ‚ZQ‚ZQ‚ZQ‚ZQ‚ZQ‚ZQ‚ZQ‚ZQ‚ZQ‚ZQ‚ZQ‚ZQ‚ZQ‚ZQ‚ZQ‚ZQ‚ZQ‚ZQöðèöðèöðèöðèöðèöðèöðèöðèöðè‚ZQ‚ZQ‚ZQ‚ZQ‚ZQ‚ZQ‚ZQ‚ZQ‡\Q‡\Q‡\Q‡\Q‡\Q‡\Q‡\Q‡\Q‡\Q‡\Q‡\Q‡\Q‡\Q‡\Q‡\Q‡\Q‡\Q‡\Q‡\Q‡\Q‡\Q‡\Q‡\Q‡\Q‡\Q‡\Q‡\Q‡\Q‡\Q‡\Q‡\Q‡\Q‡\Q‡\Q‡\Q‡\Q‡\Q‡\Q‡\Q‡\Q‡\Qûóäûóäûóäûóäûóä`>2: Á§šûóäûóäûóäûóä£‚v‡\Q‡\Q‡\Q‡\Q‡\Q‡\Q‡\Q‡\Q‡\Q‡\Q‡\Q‡\Q‡\Q‡\Q‡\Q‡\Q‡\Q‡\Q‡\Q‡\Q‡\Q‡\Q‡\Q‡\Q‡\Q‡\Q‡\Q‡\Q‡\Q‡\Q‡\Q‡\Q‡\Q‡\Q‡\Q‡\Q‡\Q‡\Q‡\Q‡\Q‡\Q‡\Q‡\Q‡\Q‡\Q‡\Q‡\Q‡\Q‡\Q‡\Q‡\Q‡\Q‡\Q‡\Q‡\Q‡\Q‡\Q‡\Q‡\Q‡\Q‡\Q‡\Q‡\Q‡\Q‡\Q‡\Q‡\Q‡\Q‡\Q‡\Q‡\Q‡\Q‡\Q‡\Q‡\Q‡\Q‡\Q‡\Q‡\Qöðèöðèöðèöðèöðèöðèöðèöðèöðè‡\Q‡\Q‡\Q‡\Q‡\Q‡\Q‡\Q‡\Q‹_Q‹_Q‹_Q‹_Q‹_Q‹_Q‹_Q‹_Q‹_Q‹_Q‹_Q‹_Q‹_Q‹_Q‹_Q‹_Q‹_Q‹_Q‹_Q‹_Q‹_Q‹_Q‹_Q‹_Q‹_Q‹_Q‹_Q‹_Q‹_Q‹_Q‹_Q‹_Q‹_Q‹_Q‹_Q‹_Q‹_Q‹_Q‹_Q‹_QÃ©šûóäûóäûóäûóäûóäb?2: Ã©šûóäûóäûóäûóäÞÍ¿‹_Q‹_Q‹_Q‹_Q‹_Q‹_Q‹_Q‹_Q‹_Q‹_Q‹_Q‹_Q‹_Q‹_Q‹_Q‹_Q‹_Q‹_Q‹_Q‹_Q‹_Q‹_Q‹_Q‹_Q‹_Q‹_Q‹_Q‹_Q‹_Q‹_Q‹_Q‹_Q‹_Q‹_Q‹_Q‹_Q‹_Q‹_Q‹_Q‹_Q‹_Q‹_Q‹_Q‹_Q‹_Q‹_Q‹_Q‹_Q‹_Q‹_Q‹_Q‹_Q‹_Q‹_Q‹_Q‹_Q‹_Q‹_Q‹_Q‹_Q‹_Q‹_Q‹_Q‹_Q‹_Q‹_Q‹_Q‹_Q‹_Q‹_Q‹_Q‹_Q‹_Q‹_Q‹_Q‹_Q‹_Q‹_QÀ§œöðèöðèöðèöðèöðèöðèöðèöðèöðèÀ§œ‹_Q‹_Q‹_Q‹_Q‹_Q‹_Q‹_QaRaRaRaRaRaRaRaRaRaRaRaRaRaRaRaRaRaRaRaRaRaRaRaRaRaRaRaRaRaRaRaRaRaRaRaRaRaRaRaRàÎ¿ûóäûóäûóäûóäûóäe@3: Åª›ûóäûóäûóäûóäûóäª†vaRaRaRaRaRaRaRaRaRaRaRaRaRaRaRaRaRaRaRaRaRaRaRaRaRaRaRaRaRaRaRaRaRaRaRaRaRaRaRaRaRaRaRaRaRaRaRaRaRaRaRaRaRaRaRaRaRaRaRaRaRaRaRaRaRaRaRaRaRaRaRaRaRaRaRaRaRÃ¨öðèöðèöðèöðèöðèöðèöðèöðèöðèÃ¨aRaRaRaRaRaRaR•dR•dR•dR•dR•dR•dR•dR•dR•dR•dR•dR•dR•dR•dR•dR•dR•dR•dR•dR•dR•dR•dR•dR•dR•dR•dR•dR•dR•dR•dR•dR•dR•dR•dR•dR•dR•dR•dR•dR®‡vûóäûóäûóäûóäûóäûóägB3: È«›ûóäûóäûóäûóäûóäáÏ¿•dR•dR•dR•dR•dR•dR•dR•dR•dR•dR•dR•dR•dR•dR•dR•dR•dR•dR•dR•dR•dR•dR•dR•dR•dR•dR•dR•dR•dR•dR•dR•dR•dR•dR•dR•dR•dR•dR•dR•dR•dR•dR•dR•dR•dR•dR•dR•dR•dR•dR•dR•dR•dR•dR•dR•dR•dR•dR•dR•dR•dR•dR•dR•dR•dR•dR•dR•dR•dR•dR•dR•dR•dR•dR•dR•dR•dRÅªöðèöðèöðèöðèöðèöðèöðèöðèöðèÅª•dR•dR•dR•dR•dR•dR•dR™gS™gS™gS™gS™gS™gS™gS™gS™gS™gS™gS™gS™gS™gS™gS™gS™gS™gS™gS™gS™gS™gS™gS™gS™gS™gS™gS™gS™gS™gS™gS™gS™gS™gS™gS™gS™gS™gS™gSÊ­›ûóäûóäûóäûóäûóäûóäiC3: Ê­›ûóäûóäûóäûóäûóäûóä™gS™gS™gS™gS™gS™gS™gS™gS™gS™gS™gS™gS™gS™gS™gS™gS™gS™gS™gS™gS™gS™gS™gS™gS™gS™gS™gS™gS™gS™gS™gS™gS™gS™gS™gS™gS™gS™gS™gS™gS™gS™gS™gS™gS™gS™gS™gS™gS™gS™gS™gS™gS™gS™gS™gS™gS™gS™gS™gS™gS™gS™gS™gS™gS™gS™gS™gS™gS™gS™gS™gS™gS™gS™gS™gS™gS™gSÇ«öðèöðèöðèöðèöðèöðèöðèöðèöðèÇ«™gS™gS™gS™gS™gS™gS™gSžiSžiSžiSžiSžiSžiSžiSžiSžiSžiSžiSžiSžiSžiSžiSžiSžiSžiSžiSžiSžiSžiSžiSžiSžiSžiSžiSžiSžiSžiSžiSžiSžiSžiSžiSžiSžiSžiSžiSûóäûóäûóäûóäûóäûóäûóälD3: Ì®›ûóäûóäûóäûóäûóäûóäÌ®›žiSžiSžiSžiSžiSžiSžiSžiSžiSžiSžiSžiSžiSžiSžiSžiSžiSžiSžiSžiSžiSžiSžiSžiSžiSžiSžiSžiSžiSžiSžiSžiSžiSžiSžiSžiSžiSžiSžiSžiSžiSžiSžiSžiSžiSžiSžiSžiSžiSžiSžiSžiSžiSžiSžiSžiSžiSžiSžiSžiSžiSžiSžiSžiSžiSžiSžiSžiSžiSžiSžiSžiSžiSžiSžiSžiSÀ|oãŒãŒãŒãŒãŒãŒãŒãŒãŒÀ|ožiSžiSžiSžiSžiSžiSžiS£lS£lS£lS£lS£lS£lS£lS£lS£lS£lS£lS£lS£lS£lS£lS£lS£lS£lS£lS£lS£lS£lS£lS£lS£lS£lS£lS£lS£lS£lS£lS£lS£lS£lS£lS£lS£lS£lSÏ¯›ûóäûóäûóäûóäûóäûóäûóänF3: Ï¯›ûóäûóäûóäûóäûóäûóäûóä£lS£lS£lS£lS£lS£lS£lS£lS£lS£lS£lS£lS£lS£lS£lS£lS£lS£lS£lS£lS£lS£lS£lS£lS£lS£lS£lS£lS£lS£lS£lS£lS£lS£lS£lS£lS£lS£lS£lS£lS£lS£lS£lS£lS£lS£lS£lS£lS£lS£lS£lS£lS£lS£lS£lS£lS£lS£lS£lS£lS£lS£lS£lS£lS£lS£lS£lS£lS£lS£lS£lS£lS£lS£lS£lS£lS¹NAÐ00Ð00Ð00Ð00Ð00Ð00Ð00Ð00Ð00¹NA£lS£lS£lS£lS£lS£lS£lS¨oT¨oT¨oT¨oT¨oT¨oT¨oT¨oT¨oT¨oT¨oT¨oT¨oT¨oT¨oT¨oT¨oT¨oT¨oT¨oT¨oT¨oT¨oT¨oT¨oT¨oT¨oT¨oT¨oT¨oT¨oT¨oT¨oT¨oT¨oT¨oT¨oT¨oTæÑÀûóäûóäûóäûóäûóäûóäûóäqG4: Ñ±œûóäûóäûóäûóäûóäûóäûóäÑ±œ¨oT¨oT¨oT¨oT¨oT¨oT¨oT¨oT¨oT¨oT¨oT¨oT¨oT¨oT¨oT¨oT¨oT¨oT¨oT¨oT¨oT¨oT¨oT¨oT¨oT¨oT¨oT¨oT¨oT¨oT¨oT¨oT¨oT¨oT¨oT¨oT¨oT¨oT¨oT¨oT¨oT¨oT¨oT¨oT¨oT¨oT¨oT¨oT¨oT¨oT¨oT¨oT¨oT¨oT¨oT¨oT¨oT¨oT¨oT¨oT¨oT¨oT¨oT¨oT¨oT¨oT¨oT¨oT¨oT¨oT¨oT¨oT¨oT¨oT¨oT¼OBÐ00Ð00Ð00Ð00Ð00Ð00Ð00Ð00Ð00¼OB¨oT¨oT¨oT¨oT¨oT¨oT¨oT®rT®rT®rT®rT®rT®rT®rT®rT®rT®rT®rT®rT®rT®rT®rT®rT®rT®rT®rT®rT®rT®rT®rT®rT®rT®rT®rT®rT®rT®rT®rT®rT®rT®rT®rT®rT®rTÁ’xûóäûóäûóäûóäûóäûóäûóäûóätI4: Ô²œûóäûóäûóäûóäûóäûóäûóäûóä®rT®rT®rT®rT®rT®rT®rT®rT®rT®rT®rT®rT®rT®rT®rT®rT®rT®rT®rT®rT®rT®rT®rT®rT®rT®rT®rT®rT®rT®rT®rT®rT®rT®rT®rT®rT®rT®rT®rT®rT®rT®rT®rT®rT®rT®rT®rT®rT®rT®rT®rT®rT®rT®rT®rT®rT®rT®rT®rT®rT®rT®rT®rT®rT®rT®rT®rT®rT®rT®rT®rT®rT®rT®rT®rTãŒÐ00Ð00Ð00Ð00Ð00Ð00Ð00Ð00Ð00ãŒ®rT®rT®rT®rT®rT®rT®rT³uU³uU³uU³uU³uU³uU³uU³uU³uU³uU³uU³uU³uU³uU³uU³uU³uU³uU³uU³uU³uU³uU³uU³uU³uU³uU³uU³uU³uU³uU³uU³uU³uU³uU³uU³uU³uU×´œûóäûóäûóäûóäûóäûóäûóäûóävJ4: ×´œûóäûóäûóäûóäûóäûóäûóäûóä×´œ³uU³uU³uU³uU³uU³uU³uU³uU³uU³uU³uU³uU³uU³uU³uU³uU³uU³uU³uU³uU³uU³uU³uU³uU³uU³uU³uU³uU³uU³uU³uU³uU³uU³uU³uU³uU³uU³uU³uU³uU³uU³uU³uU³uU³uU³uU³uU³uU³uU³uU³uU³uU³uU³uU³uU³uU³uU³uU³uU³uU³uU³uU³uU³uU³uU³uU³uU³uU³uU³uU³uU³uU³uU³uUÐ00Ð00Ð00Ð00Ð00Ð00Ð00Ð00Ð00Ð00Ù`^³uU³uU³uU³uU³uU³uU³uU¸wU¸wU¸wU¸wU¸wU¸wU¸wU¸wU¸wU¸wU¸wU¸wU¸wU¸wU¸wU¸wU¸wU¸wU¸wU¸wU¸wU¸wU¸wU¸wU¸wU¸wU¸wU¸wU¸wU¸wU¸wU¸wU¸wU¸wU¸wU¸wU¸wUûóäûóäûóäûóäûóäûóäûóäûóäûóäyK4: ÙµœûóäûóäûóäûóäûóäûóäûóäûóäêÔÀ¸wU¸wU¸wU¸wU¸wU¸wU¸wU¸wU¸wU¸wU¸wU¸wU¸wU¸wU¸wU¸wU¸wU¸wU¸wU¸wU¸wU¸wU¸wU¸wU¸wU¸wU¸wU¸wU¸wU¸wU¸wU¸wU¸wU¸wU¸wU¸wU¸wU¸wU¸wU¸wU¸wU¸wU¸wU¸wU¸wU¸wU¸wU¸wU¸wU¸wU¸wU¸wU¸wU¸wU¸wU¸wU¸wU¸wU¸wU¸wU¸wU¸wU¸wU¸wU¸wU¸wU¸wU¸wU¸wU¸wU¸wU¸wU¸wU¸wUÐ00Ð00Ð00Ð00Ð00Ð00Ð00Ð00Ð00Ð00Ð00¸wU¸wU¸wU¸wU¸wU¸wU¸wU¾zV¾zV¾zV¾zV¾zV¾zV¾zV¾zV¾zV¾zV¾zV¾zV¾zV¾zV¾zV¾zV¾zV¾zV¾zV¾zV¾zV¾zV¾zV¾zV¾zV¾zV¾zV¾zV¾zV¾zV¾zV¾zV¾zV¾zV¾zV¾zVÜ¶ûóäûóäûóäûóäûóäûóäûóäûóäûóä|M5: Ü¶ûóäûóäûóäûóäûóäûóäûóäûóäûóäÍ˜y¾zV¾zV¾zV¾zV¾zV¾zV¾zV¾zV¾zV¾zV¾zV¾zV¾zV¾zV¾zV¾zV¾zV¾zV¾zV¾zV¾zV¾zV¾zV¾zV¾zV¾zV¾zV¾zV¾zV¾zV¾zV¾zV¾zV¾zV¾zV¾zV¾zV¾zV¾zV¾zV¾zV¾zV¾zV¾zV¾zV¾zV¾zV¾zV¾zV¾zV¾zV¾zV¾zV¾zV¾zV¾zV¾zV¾zV¾zV¾zV¾zV¾zV¾zV¾zV¾zV¾zV¾zV¾zV¾zV¾zV¾zV¾zV¾zVÐ00Ð00Ð00Ð00Ð00Ð00Ð00Ð00Ð00Ð00Ð00¾zV¾zV¾zV¾zV¾zV¾zV¾zVÃ}VÃ}VÃ}VÃ}VÃ}VÃ}VÃ}VÃ}VÃ}VÃ}VÃ}VÃ}VÃ}VÃ}VÃ}VÃ}VÃ}VÃ}VÃ}VÃ}VÃ}VÃ}VÃ}VÃ}VÃ}VÃ}VÃ}VÃ}VÃ}VÃ}VÃ}VÃ}VÃ}VÃ}VÃ}VÃ}VìÕÀûóäûóäûóäûóäûóäûóäûóäûóäûóä~N5: ß¸ûóäûóäûóäûóäûóäûóäûóäûóäûóäìÕÀÃ}VÃ}VÃ}VÃ}VÃ}VÃ}VÃ}VÃ}VÃ}VÃ}VÃ}VÃ}VÃ}VÃ}VÃ}VÃ}VÃ}VÃ}VÃ}VÃ}VÃ}VÃ}VÃ}VÃ}VÃ}VÃ}VÃ}VÃ}VÃ}VÃ}VÃ}VÃ}VÃ}VÃ}VÃ}VÃ}VÃ}VÃ}VÃ}VÃ}VÃ}VÃ}VÃ}VÃ}VÃ}VÃ}VÃ}VÃ}VÃ}VÃ}VÃ}VÃ}VÃ}VÃ}VÃ}VÃ}VÃ}VÃ}VÃ}VÃ}VÃ}VÃ}VÃ}VÃ}VÃ}VÃ}VÃ}VÃ}VÃ}VÃ}VÃ}VÃ}VÃ}VÐ00Ð00Ð00Ð00Ð00Ð00Ð00Ð00Ð00Ð00Ð00Ã}VÃ}VÃ}VÃ}VÃ}VÃ}VÃ}VÉ€VÉ€VÉ€VÉ€VÉ€VÉ€VÉ€VÉ€VÉ€VÉ€VÉ€VÉ€VÉ€VÉ€VÉ€VÉ€VÉ€VÉ€VÉ€VÉ€VÉ€VÉ€VÉ€VÉ€VÉ€VÉ€VÉ€VÉ€VÉ€VÉ€VÉ€VÉ€VÉ€VÉ€VÉ€VÉ€VÉ€VÉ€VÉ€VÉ€VÉ€VÉ€VÉ€VÉ€VÉ€VÉ€VP5: É€VÉ€VÉ€VÉ€VÉ€VÉ€VÉ€VÉ€VÉ€VÉ€VÉ€VÉ€VÉ€VÉ€VÉ€VÉ€VÉ€VÉ€VÉ€VÉ€VÉ€VÉ€VÉ€VÉ€VÉ€VÉ€VÉ€VÉ€VÉ€VÉ€VÉ€VÉ€VÉ€VÉ€VÉ€VÉ€VÉ€VÉ€VÉ€VÉ€VÉ€VÉ€VÉ€VÉ€VÉ€VÉ€VÉ€VÉ€VÉ€VÉ€VÉ€VÉ€VÉ€VÉ€VÉ€VÉ€VÉ€VÉ€VÉ€VÉ€VÉ€VÉ€VÉ€VÉ€VÉ€VÉ€VÉ€VÉ€VÉ€VÉ€VÉ€VÉ€VÉ€VÉ€VÉ€VÉ€VÉ€VÉ€VÉ€VÉ€VÉ€VÉ€VÉ€VÉ€VöðèöðèöðèöðèöðèöðèöðèöðèöðèöðèöðèÉ€VÉ€VÉ€VÉ€VÉ€VÉ€VÉ€VÏ„WÏ„WÏ„WÏ„WÏ„WÏ„WÏ„WÏ„WÏ„WÏ„WÏ„WÏ„WÏ„WÏ„WÏ„WÏ„WÏ„WÏ„WÏ„WÏ„WÏ„WÏ„WÏ„WÏ„WÏ„WÏ„WÏ„WÏ„WÏ„WÏ„WÏ„WÏ„WÏ„WÏ„WÏ„WÏ„WÏ„WÏ„WÏ„WÏ„WÏ„WÏ„WÏ„WÏ„WÏ„WÏ„W„R5: Ï„WÏ„WÏ„WÏ„WÏ„WÏ„WÏ„WÏ„WÏ„WÏ„WÏ„WÏ„WÏ„WÏ„WÏ„WÏ„WÏ„WÏ„WÏ„WÏ„WÏ„WÏ„WÏ„WÏ„WÏ„WÏ„WÏ„WÏ„WÏ„WÏ„WÏ„WÏ„WÏ„WÏ„WÏ„WÏ„WÏ„WÏ„WÏ„WÏ„WÏ„WÏ„WÏ„WÏ„WÏ„WÏ„WÏ„WÏ„WÏ„WÏ„WÏ„WÏ„WÏ„WÏ„WÏ„WÏ„WÏ„WÏ„WÏ„WÏ„WÏ„WÏ„WÏ„WÏ„WÏ„WÏ„WÏ„WÏ„WÏ„WÏ„WÏ„WÏ„WÏ„WÏ„WÏ„WÏ„WÏ„WÏ„WÏ„WÏ„WÏ„WÏ„WÏ„WÏ„WöðèöðèöðèöðèöðèöðèöðèöðèöðèöðèöðèÏ„WÏ„WÏ„WÏ„WÏ„WÏ„WÏ„WÔ‡WÔ‡WÔ‡WÔ‡WÔ‡WÔ‡WÔ‡WÔ‡WÔ‡WÔ‡WÔ‡WÔ‡WÔ‡WÔ‡WÔ‡WÔ‡WÔ‡WÔ‡WÔ‡WÔ‡WÔ‡WÔ‡WÔ‡WÔ‡WÔ‡WÔ‡WÔ‡WÔ‡WÔ‡WÔ‡WÔ‡WÔ‡WÔ‡WÔ‡WÔ‡Wa:$: : : : : : : : : : : : : : : : : : : : : : : a:$Ô‡WÔ‡WÔ‡WÔ‡WÔ‡WÔ‡WÔ‡WÔ‡WÔ‡WÔ‡WÔ‡WÔ‡WÔ‡WÔ‡WÔ‡WÔ‡WÔ‡WÔ‡WÔ‡WÔ‡WÔ‡WÔ‡WÔ‡WÔ‡WÔ‡WÔ‡WÔ‡WÔ‡WÔ‡WÔ‡WÔ‡WÔ‡WÔ‡WÔ‡WÔ‡WÔ‡WÔ‡WÔ‡WÔ‡WÔ‡WÔ‡WÔ‡WÔ‡WÔ‡WÔ‡WÔ‡WÔ‡WÔ‡WÔ‡WÔ‡WÔ‡WÔ‡WÔ‡WÔ‡WÔ‡WÔ‡WÔ‡WÔ‡WÔ‡WÔ‡WÔ‡WÔ‡WÔ‡WÔ‡WÔ‡WÔ‡WÔ‡WÔ‡WÔ‡WÔ‡WÔ‡WÜ¡{öðèöðèöðèöðèöðèöðèöðèöðèöðèöðèöðèÜ¡{Ô‡WÔ‡WÔ‡WÔ‡WÔ‡WÔ‡WÚŠXÚŠXÚŠXÚŠXÚŠXÚŠXÚŠXÚŠXÚŠXÚŠXÚŠXÚŠXÚŠXÚŠXÚŠXÚŠXÚŠXÚŠXÚŠXÚŠXÚŠXÚŠXÚŠXÚŠXÚŠXÚŠXÚŠXÚŠXÚŠXÚŠXÚŠXÚŠXÚŠXÚŠXÚŠX²pG: : : : : : : : : : : : : : : : : : : : : : : ÚŠXÚŠXÚŠXÚŠXÚŠXÚŠXÚŠXÚŠXÚŠXÚŠXÚŠXÚŠXÚŠXÚŠXÚŠXÚŠXÚŠXÚŠXÚŠXÚŠXÚŠXÚŠXÚŠXÚŠXÚŠXÚŠXÚŠXÚŠXÚŠXÚŠXÚŠXÚŠXÚŠXÚŠXÚŠXÚŠXÚŠXÚŠXÚŠXÚŠXÚŠXÚŠXÚŠXÚŠXÚŠXÚŠXÚŠXÚŠXÚŠXÚŠXÚŠXÚŠXÚŠXÚŠXÚŠXÚŠXÚŠXÚŠXÚŠXÚŠXÚŠXÚŠXÚŠXÚŠXÚŠXÚŠXÚŠXÚŠXÚŠXÚŠXÚŠXÚŠXè½ öðèöðèöðèöðèöðèöðèöðèöðèöðèöðèöðèè½ ÚŠXÚŠXÚŠXÚŠXÚŠXÚŠXàXàXàXàXàXàXàXàXàXàXàXàXàXàXàXàXàXàXàXàXàXàXàXàXàXàXàXàXàXàXàXàXàXàXàXàXd;%: : : : : : : : : : : : : : : : : : : : : V6àXàXàXàXàXàXàXàXàXàXàXàXàXàXàXàXàXàXàXàXàXàXàXàXàXàXàXàXàXàXàXàXàXàXàXàXàXàXàXàXàXàXàXàXàXàXàXàXàXàXàXàXàXàXàXàXàXàXàXàXàXàXàXàXàXàXàXàXàXàXàXàXë¾ öðèöðèöðèöðèöðèöðèöðèöðèöðèöðèöðè‹ˆŠ  ,°rMàXàXàXàXæYæYæYæYæYæYæYæYæYæYæYæYæYæYæYæYæYæYæYæYæYæYæYæYæYæYæYæYæYæYæYæYæYæYæYæY»tG: : : : : : : : : : : : : : : : : : : : e<%æYæYæYæYæYæYæYæYæYæYæYæYæYæYæYæYæYæYæYæYæYæYæYæYæYæYæYæYæYæYæYæYæYæYæYæYæYæYæYæYæYæYæYæYæYæYæYæYæYæYæYæYæYæYæYæYæYæYæYæYæYæYæYæYæYæYæYæYæYæYæYæY´tM‹ˆŠöðèöðèöðèöðèöðèöðèöðèöðèöðèöðèöðè‹ˆŠ  ,  ,´tMæYæYæYì”Yì”Yì”Yì”Yì”Yì”Yì”Yì”Yì”Yì”Yì”Yì”Yì”Yì”Yì”Yì”Yì”Yì”Yì”Yì”Yì”Yì”Yì”Yì”Yì”Yì”Yì”Yì”Yì”Yì”Yì”Yì”Yì”Yì”Yì”Yì”Yì”Y“Z6: : : : : : : : : : : : : : : : : : : ÀwHì”Yì”Yì”Yì”Yì”Yì”Yì”Yì”Yì”Yì”Yì”Yì”Yì”Yì”Yì”Yì”Yì”Yì”Yì”Yì”Yì”Yì”Yì”Yì”Yì”Yì”Yì”Yì”Yì”Yì”Yì”Yì”Yì”Yì”Yì”Yì”Yì”Yì”Yì”Yì”Yì”Yì”Yì”Yì”Yì”Yì”Yì”Yì”Yì”Yì”Yì”Yì”Yì”Yì”Yì”Yì”Yì”Yì”Yì”Yì”Yì”Yì”Yì”Yì”Yì”Yì”Yì”Yì”Yì”Yì”Yì”Yì”YR<7  ,  ,  ,  ,  ,  ,  ,  ,  ,  ,  ,  ,  ,  ,  ,  ,¹wNì”Yì”Y)y›*zœ*zœ*zœ*zœ*zœ*zœ*zœ*zœ*zœ*zœ*zœ*zœ*zœ*zœ*zœ*zœ*zœ*zœ)y›)xš(u˜'s–'r”&q”&p“&p“&q“&q”&q”&q”&q”&q”&q“&q“&p“&q“&r”: : : : : : : : : : : : : : : : : : 666*zœ*zœ*zœ)y›)w™(u—'s–&r”&q“&p“&q“&q“&q”&q”&q”&q”&q”&q“&p“&p“&q“&r”'s–(u—)wš)y›*zœ*zœ*zœ*zœ*zœ*zœ*zœ*zœ*zœ*zœ*zœ*zœ*zœ*zœ*zœ*zœ*zœ*zœ)y›)w™(u—'s•&q”&q“&p“&q“&q“&q”&q”&q”&q”&q”&q“&p“&p“&q”'r”'s–(u˜)xš)y›*zœ*zœ*zœ*zœ*zœ%Md  ,  ,  ,  ,  ,  ,  ,  ,  ,  ,  ,  ,  ,  ,  ,  ,  ,!4E&p“&q“*zœ*zœ*zœ*zœ*zœ*zœ)y›)y›)xš)xš)xš)xš)xš)y›)y›*zœ*zœ*zœ*zœ*zœ*zœ)y›)xš(v˜'t–'r•&q“&p“&o’%o’%o’%o’&o’&p’&p“&r”'s–(u—-bx2MX2MX2MX2MX2MX2MX2MX2MX1LW1LW1KV1KV1KV1KV1KW1LW1LW*zœ*zœ*zœ*zœ*zœ*zœ)y›)xš(u˜'s–&r”&q“&p’&o’%o’%o’%o’&o’&p“&q“'r”'s–(v˜)xš)y›*zœ*zœ*zœ*zœ*zœ*zœ)y›)y›)x›)xš)xš)xš)xš)y›)y›*zœ*zœ*zœ*zœ*zœ*zœ*zœ)y›)w™(u—'s–&r”&p“&p’%o’%o’%o’%o’&o’&p“&q“'r•'t–(v˜)xš)y›*zœ*zœ*zœ*zœ*zœ*zœ)y›  ,  ,  ,  ,  ,  ,  ,  ,  ,  ,  ,  ,  ,  ,  ,  ,  ,  ,  ,!4E&p“*zœ)y›)xš(w™(u—'s–&r”&q“&p“&p’&p’&p’&p“&q”'s•'t—(v˜)xš)y›)y›*zœ*zœ*zœ)y›)xš(w™(u˜'t–'s•'r•'r•'r•'s•'t–(u—(v™)xš)y›*zœ*zœ*zœ*zœ)y›)xš(w™(u—'s•&r”&q“&p“&p’&p’&p“&p“&q”'s•(u—(v™)xš)y›*zœ*zœ*zœ*zœ)y›)xš(w™(u—'t–'s•'r•'r•'r•'s•'t–(u—(w™)xš)y›*zœ*zœ*zœ*zœ)y›)xš(v™(t—'s•&q”&p“&p“&p’&p’&p“&q“&r”'s–(u—(w™)xš)y›*zœ*zœ*zœ*zœ)y›)xš(v™(u—'t–'s•'r•'r•'r•'s–'t–(u˜(w™)x›)y›*zœ*zœ*zœ)y›)y›)xš(v˜'t—"5G  ,  ,  ,  ,  ,  ,  ,  ,  ,  ,  ,  ,  ,  ,  ,  ,  ,  ,  ,  ,!4F(t—'r•&p“%n‘$l$kŽ$jŽ$j#j#j#j#j#j$j$kŽ$l%m%o’&q”'t–(v˜)xš)y›)y›)y›)y›)y›)xš)xš)w™(w™)w™)wš)xš)y›)y›*zœ)y›)y›)xš(v™'t—&r”&o’%n$l$kŽ$jŽ$j#j#j#j#j#j$j$kŽ$l%m&o’&q”'t–(v˜)xš)y›)y›)y›)y›)y›)xš)wš)w™(w™)w™)wš)xš)y›)y›)y›)y›)y›)xš(v˜'t–&q”%o’%m$l$kŽ$j#j#j#j#j#j$j$jŽ$kŽ$l%n&p’'r”'t—(v™)xš)y›)y›*zœ)y›)y›)xš)wš)w™(w™)w™)xš)xš)y›)y›)y›)y›)y›)xš(v˜'s–&q”%o’%m#Yv  ,  ,  ,  ,  ,  ,  ,  ,  ,  ,  ,  ,  ,  ,  ,  ,  ,  ,  ,  ,  ,  ,$kŽ#j#hŒ#h‹#h‹#hŒ#iŒ#j$j$jŽ$kŽ$j#j#iŒ#iŒ#h‹#h‹#h‹#iŒ$kŽ$m%o’&q”'s–(u˜(v™)w™)xš)xš)xš)xš)xš)xš)xš)w™(w™(v˜'t–'r”&p’%m$kŽ#i#hŒ#h‹#h‹#hŒ#iŒ#j$j$kŽ$kŽ$j#j#iŒ#hŒ#h‹#h‹#h‹#iŒ$kŽ%m&o’&r”'t–(u˜(w™)w™)xš)xš)xš)xš)xš)xš)xš)w™(v™(u˜'t–&r”%o’%m$kŽ#iŒ#h‹#h‹#h‹#iŒ#iŒ#j$j$kŽ$kŽ$j#j#iŒ#hŒ#h‹#h‹#hŒ#i$kŽ%m&p’'r•'t–(v˜(w™)w™)xš)xš)xš)xš)xš)xš)xš)w™(v™(u—'s–&q”%o’$m$jŽ#iŒ#h‹#h‹ 2C  ,  ,  ,  ,  ,  ,  ,  ,  ,  ,  ,  ,  ,  ,  ,  ,  ,  ,  ,  ,  ,  ,"f‰"f‰"gŠ#h‹#j$kŽ$m%n‘%o‘%o’%o’%o’%n‘%m$l$j#iŒ"g‹"fŠ"f‰"f‰"gŠ#hŒ$j$l%n‘&p’&q”'r”'r•'s•'r•'r•&q”&p“%o‘%m$kŽ#iŒ"g‹"fŠ"f‰"f‰"gŠ#hŒ#j$k%m%n‘%o’%o’%o’%o’%n‘%m$l#j#hŒ"gŠ"f‰"f‰"f‰"gŠ#iŒ$kŽ$m%n‘&p“&q”'r”'r•'s•'r•'r”&q”&p“%n‘$m$kŽ#iŒ"gŠ"f‰"f‰"f‰"gŠ#iŒ$j$l%m%n‘%o’%o’%o’%o’%n‘%m$kŽ#j#h‹"gŠ"f‰"f‰"fŠ"g‹#iŒ$kŽ%m%o’&p“&q”'r•'r•'s•'r•&r”&q”&p’%n‘$l$j#hŒ"gŠ"f‰"f‰"fŠ"g‹"Vt  ,  ,  ,  ,  ,  ,  ,  ,  ,  ,  ,  ,  ,  ,  ,  ,  ,  ,  ,  ,  ,  ,  ,"fŠ#h‹$j$m%n‘&p“&q”'r”'r•'s•'s•'r•'r•&q”&q“%o’%m$kŽ#iŒ"gŠ"e‰!dˆ!d‡!d‡!dˆ"f‰"gŠ#h‹#iŒ#iŒ#i#i#iŒ#h‹"gŠ"f‰!eˆ!d‡!d‡!d‡!eˆ"fŠ#hŒ$kŽ%m%o’&p“&q”'r•'r•'s•'s•'r•'r•&q”&p“%o’%m$kŽ#iŒ"gŠ!eˆ!d‡!d‡!d‡!eˆ"f‰"gŠ#h‹#iŒ#i#i#iŒ#iŒ#h‹"gŠ"f‰!eˆ!d‡!d‡!d‡"e‰"gŠ#iŒ$kŽ%m%o’&p“&q”'r•'r•'s•'s•'r•'r•&q”&p“%o‘%m$kŽ#hŒ"fŠ!eˆ!d‡!d‡!d‡!eˆ"f‰"gŠ#h‹#iŒ#i#i#iŒ#iŒ#h‹"gŠ"e‰!dˆ!d‡!d‡!dˆ"e‰"gŠ#iŒ$kŽ  ,  ,  ,  ,  ,  ,  ,  ,  ,  ,  ,  ,  ,  ,  ,  ,  ,  ,  ,  ,  ,  ,  ,  ,$kŽ%m%o’&p“&q”&q”&q”&q”&q“&q“&q“&q“&q”&q”&q”&q”&q“&o’%n‘$l#iŒ"gŠ!eˆ!c‡ b† a… a… a… b… b† b† b† b… b… a… a… b†!c†!dˆ"fŠ#iŒ$kŽ%m%o’&p“&q”&q”&q”&q”&q“&q“&q“&q“&q”&q”&q”&q”&p“%o’%m$kŽ#iŒ"fŠ!dˆ!c‡ b† a… a… b… b… b† b† b† b… a… a… a… b†!c‡!eˆ"gŠ#iŒ$kŽ%n&o’&q“&q”&q”&q”&q”&q“&q“&q“&q“&q”&q”&q”&q”&p“%o’L†£s´s›³J€ž!dˆ!c† b† a… a… b… b† b† b† b† b… a… a… a… b†!c‡!eˆ"gŠ#i$l%n‘"G_  ,  ,  ,  ,  ,  ,  ,  ,  ,  ,  ,  ,  ,  ,  ,  ,  ,  ,  ,  ,  ,  ,  ,  ,%n‘%o’%o’%o‘%n$l$kŽ$j#i#iŒ#iŒ#iŒ#j$kŽ$l%m%n‘%o’%o’%o‘%m$l#i"g‹"e‰!c‡ b† a… a„ `„ `„ `„ `„ a… b†!c‡!eˆ"gŠ#iŒ$kŽ%m%n‘%o’%o’%n‘%m$l$kŽ#j#i#iŒ#iŒ#iŒ#j$kŽ$l%m%n‘%o’%o’%n‘%m$kŽ#iŒ"gŠ!eˆ!c‡ b† a… a„ `„ `„ `„ a„ a… b†!c‡"e‰"gŠ#iŒ$kŽ%m%o‘%o’%o’%n‘%m$l$kŽ#j#iŒ#iŒ#iŒ#i#j$kŽ$ltž¶ÄÐÜÄÐÜÄÐÜÄÐÜÄÐÜtµ#iŒ"gŠ!eˆ!c‡ b† a… `„ `„ `„ `„ a„ a… b†!d‡"e‰"g‹#j$l%m%o‘$[x  ,  ,  ,  ,  ,  ,  ,  ,  ,  ,  ,  ,  ,  ,  ,  ,  ,  ,  ,  ,  ,  ,  ,  ,  ,$l$kŽ#iŒ"g‹"e‰!d‡ b† a… `„ `„ `„ `„ a… b…!c‡!dˆ"fŠ#hŒ$j$l%m%m$l$kŽ#j#hŒ"gŠ"f‰!eˆ!dˆ!d‡!d‡!dˆ"e‰"fŠ#h‹#i$kŽ$l%m%m$l$kŽ#iŒ"gŠ!eˆ!c‡ b† a… `„ `„ `„ `„ a… b†!c‡!eˆ"gŠ#iŒ$kŽ$l%m%m$l$kŽ#j#h‹"gŠ"e‰!dˆ!d‡!d‡!d‡!dˆ"e‰"gŠ#h‹#j$kŽ$l%m%m$l$jŽ#iŒ"gŠ!eˆ!c‡ b… a… `„ `„ `„ `„ a… b†!c‡"e‰ÄÐÜÄÐÜÄÐÜÄÐÜÄÐÜtž¶$l$kŽ#i#h‹"fŠ"e‰!dˆ!d‡!d‡!dˆ!eˆ"f‰"gŠ#hŒ#j$kŽ$l%m%m$l!3D  ,  ,  ,  ,  ,  ,  ,  ,  ,  ,  ,  ,  ,  ,  ,  ,  ,  ,  ,  ,  ,  ,  ,  ,  ,!eˆ b† `„^‚]\€[[[[[[[[[€\€]‚_ƒ a…!d‡"fŠ#h‹#j$kŽ$kŽ$kŽ#j#i#iŒ#hŒ#hŒ#hŒ#iŒ#iŒ#j$jŽ$kŽ$kŽ#j#iŒ"gŠ!dˆ b†`„^‚]\€[[[[[[[[\€\^‚`ƒ b…!dˆ"fŠ#hŒ#j$kŽ$kŽ$kŽ#j#i#iŒ#hŒ#hŒ#hŒ#iŒ#i#j$kŽ$kŽ$kŽ#j#hŒ"fŠ!dˆ b…_ƒ^‚\€\€[[[[[[[[\€]š³ÅÄÐÜÄÐÜÄÐÜÄÐÜsœ´#j$kŽ$kŽ$jŽ#j#iŒ#iŒ#hŒ#hŒ#hŒ#iŒ#i#j$kŽ$kŽ$kŽ#j#h‹"f‰!d‡ a…>V>V.@  ,  ,  ,  ,  ,  ,  ,  ,  ,  ,  ,  ,  ,  ,  ,  ,  ,  ,  ,  ,  ,  ,\€Z~Y}Y}Y}Y~Z~[\€\€\€\€[[Z~Y}Y}Y}Z~[]_ƒ b…!d‡"f‰"gŠ#h‹#hŒ#iŒ#iŒ#iŒ#iŒ#iŒ#hŒ#h‹"g‹"f‰!dˆ b† `„^‚[€Z~Y}Y}Y}Z~Z[\€\€\€\€[ZZ~Y}Y}Y}Z~[]`„ b†!dˆ"f‰"gŠ#h‹#hŒ#iŒ#iŒ#iŒ#iŒ#iŒ#hŒ#h‹"gŠ"f‰!dˆ b†_ƒ][Z~Y}Fv•p”¬p”­p•­p•­Gx—\€\€\€[ZZ~Y}p”¬ÄÐÜÄÐÜÄÐÜÄÐÜr˜° b†!dˆ"f‰"g‹#h‹#hŒ#iŒ#iŒ#iŒ#iŒ#iŒ#hŒ#h‹"gŠ"e‰!d‡ a…_ƒ][Z~Y}Y}Y}Z~Lj>V/A  ,  ,  ,  ,  ,  ,  ,  ,  ,  ,  ,  ,  ,  ,  ,  ,  ,  ,W{W{X|Y~[]^‚_ƒ `„ a„ a… `„`„_ƒ]\€Z~Y}W|W{W{W|Y}[]^‚ `„ a… b†!c†!c‡!c† b† b… `„_ƒ][Y~X|W{W{W|X}Z~[€]^‚`ƒ `„ a„ a„ `„`„_ƒ]\€Z~X}W|W{W{X|Y}[]_ƒ `„ a… b†!c†!c‡!c† b† a… `„_ƒ][Y}X|W{Fu“š±ÃÄÐÜÄÐÜÄÐÜÄÐÜÄÐÜÄÐÜÄÐÜÄÐÜš³ÅH|š_ƒ^‚][Gw–ÄÐÜÄÐÜÄÐÜÄÐÜFu”Y~[]_ƒ `„ b… b†!c†!c‡!c† b† a… `„^‚\[Y}W|W{W{W|Y}Z~\€]‚_ƒ`„ `„ a… a„ @X @X  ,  ,  ,  ,  ,  ,  ,  ,  ,  ,  ,  ,  ,  ,W|Z~\€^‚ `„ a…!b†!c‡!d‡!d‡!d‡!d‡!c‡!c† b† a„_ƒ][X}V{UzTyTyUzV{W|X}Y}Z~Z~Z~Y~X}W|V{UzUyTyUzV{X|Z~\€^‚ `„ b…!c†!c‡!d‡!d‡!d‡!d‡!c‡!c† b… `„_ƒ\Z~X|V{UzTyUyUzV{W|X}Y}Z~Z~Z~Y}X}W|V{UzUyTyUz™±ÃÄÐÜÄÐÜÄÐÜÄÐÜÄÐÜÄÐÜÄÐÜÄÐÜÄÐÜÄÐÜÄÐÜÄÐÜ›´Æ!c† b… `„^‚ÄÐÜÄÐÜÄÐÜÄÐÜUzTyUyUzV{W|X}Y~Z~Z~Z~Y}X}W|V{UzTyTyUzW{X}[]_ƒ a… b†!c†!c‡!d‡!d‡!d‡!d‡!c‡ b† a… @X?W/A  ,  ,  ,  ,  ,  ,  ,  ,  ,\€^‚ `„ a… b† b† b† b… a… a… a… a… b… b† b† b† b… a…_ƒ][X}V{TySxSwRwRwRwSwSwSwRwRwRwRwSxTyVzX|Z~]_ƒ `„ b… b† b† b† b… a… a… a… a… b… b† b† b† b… a„_ƒ]ZX|VzTySxRwRwRwRwSwSwSwRwRwRwRwSxTyV{ÄÐÜÄÐÜÄÐÜÄÐÜÄÐÜÄÐÜÄÐÜÄÐÜÄÐÜÄÐÜÄÐÜÄÐÜÄÐÜÄÐÜÄÐÜÄÐÜr™±r™± a…r˜°ÄÐÜÄÐÜÄÐÜX|VzTySxRwRwRwRwSwSwSwRwRwRwSwSxTyV{X}[]_ƒ a… b† b† b† b† b… a… a… a… a… b… b† b† b† a… `„^‚Mk=U.@  ,  ,  ,  ,  ,_ƒ `„ `„_ƒ^‚]\€ZZ~Y~Y~Y~Z~[\€^‚_ƒ`„ `„`„_ƒ][Y}W{UzTxSwRwQvQvQvRwRwSxUyV{X}Z]^‚_ƒ `„`„_ƒ^‚][€ZZ~Y~Y~Z~Z[\^‚_ƒ`„ `„`ƒ^‚][X}V{UySxRwRwQvQvQvRwRwSxUyW{Y}š²ÄÄÐÜÄÐÜÄÐÜÄÐÜÄÐÜÄÐÜÄÐÜÄÐÜÄÐÜÄÐÜÄÐÜÄÐÜÄÐÜÄÐÜÄÐÜÄÐÜÄÐÜÄÐÜÄÐÜÄÐÜÄÐÜÄÐÜÄÐÜ\ZX}V{TySxRwRwQvQvRvRwSwTxUzW{Y}[]_ƒ`„ `„`„_ƒ]‚\€[Z~Y~Y~Y~Z~[\€]^‚_ƒ `„ `„_ƒ^‚\€Z~X|;T:S  ,][€Z~W|VzTyRwQvQvPuPuQvQvRwSxUyW{Y}[\€]‚^‚^‚][Z~X}W|V{UzUzUzVzW{X|Y~[\€]^‚^‚][Y~W|UzTxRwQvQvPuPuQvQvRwSxUzW{Y}[]^‚^‚]\[Z~X}W{V{UzUzUzV{W{X}Z~[Gy—ÄÐÜÄÐÜÄÐÜÄÐÜÄÐÜÄÐÜÄÐÜÄÐÜÄÐÜÄÐÜÄÐÜÄÐÜÄÐÜÄÐÜÄÐÜÄÐÜÄÐÜÄÐÜÄÐÜÄÐÜÄÐÜÄÐÜÄÐÜÄÐÜ^‚]\€[Y~X|W{VzUzUzUzV{W|X}Z~[€]^‚^‚]\€[Y}W{UySxRwQvQvPuPuQvQvRwTyVzX|Z~\€]^‚^‚]\€[Y}X|UzSwPuOtMrLrLqLqLqLqLqLqLqLqLqMrNsPuRwTyV{Y}Z~[\€\€[[Z~Z~Z~Z~Z~[[\€\€[€[Y}W|UyRwPuNsMrLrLqLqLqLqLqLqLqLqLrMrNsPuRwTyW{Y}Z[€\€\€[[Z~Z~Z~Z~Z~[[\€\€q•®ÄÐÜÄÐÜÄÐÜÄÐÜÄÐÜÄÐÜÄÐÜÄÐÜÄÐÜÄÐÜÄÐÜÄÐÜÄÐÜÄÐÜÄÐÜÄÐÜÄÐÜÄÐÜÄÐÜÄÐÜÄÐÜÄÐÜÄÐÜÄÐÜY~[[€\€\€[ZZ~Z~Z~Z~Z~[[\€\€[Z~X}V{TyRvOuNsMrLqLqLqLqLqLqLqLqLqLrMsOtQvSxUzW|Y~[\€\€[€[LqKpJoJoJoKpKqLrMrMsMsMrMrLqKpJpJoJoJpKqMsPuRwTyV{W|X}Y}Y~Y~Y~Y~Y~Y}Y}X|V{UyRwPuNsLqJpJoJoJpKpLqLrMrMsMsMrLrLqKpJpJoJoJpLqNsPuRwTyV{X|X}Y}Y~Y~Y~Y~Y~Y}X}X|V{o’ªÄÐÜÄÐÜÄÐÜÄÐÜÄÐÜÄÐÜÄÐÜÄÐÜÄÐÜÄÐÜÄÐÜÄÐÜÄÐÜÄÐÜÄÐÜÄÐÜÄÐÜÄÐÜÄÐÜÄÐÜÄÐÜÄÐÜ˜®ÁCnPuSwUyV{X|Y}Y}Y~Y~Y~Y~Y~Y}X}W|VzTyRwOtMrKqJpJoJoJpKpLqMrMrMsMsMrLrKqKpJoJoJoKpLrNsQvSxUzW{X|Y}GmHnIoKpMrNsPuQvRwRwRwRwQvPuOtMsLqJoHnHmGmHnIoKpMrOtPuRvRwSxSxSxSwRwQvOtMsKqJoHnHmHmHnIoKpMrOtPuQvRwRwRwRwQvPuOtMrKqJoHnHmHmHnJoKqMrOtQvRwSwSxSxSxSwRwPuOtMrBl‹ÄÐÜÄÐÜÄÐÜÄÐÜÄÐÜÄÐÜÄÐÜÄÐÜÄÐÜÄÐÜÄÐÜÄÐÜÄÐÜÄÐÜÄÐÜÄÐÜÄÐÜÄÐÜÄÐÜÄÐÜ˜®ÀBj‰HmHmHnJoLqMsOtQvRwSxSxSxSxRwQvPuOtMrKpIoHnGmHmInJoLqMsOtPuQvRwRwRwRwQvPuNsLrKpIoHnGmHmInJpLqNsOuQvInKpMsPuQvSxTyTyUyUzUzUyUyTySxRwPuNtLqJoHmFlEkEkFlGlHmInIoJoJpJoIoInHmGmFlEkEkFlGmIoKqNsPuRwSxTyTyUyUzUzUyTyTySxRwPuNsLqIoHmFlEkEkFlGlHmInIoJoJpJoIoInHmGlFlEk˜­¿ÄÐÜÄÐÜÄÐÜÄÐÜÄÐÜÄÐÜÄÐÜÄÐÜÄÐÜÄÐÜÄÐÜÄÐÜÄÐÜÄÐÜÄÐÜÄÐÜÄÐÜ™°ÂDpNsKqIoGmFlEkEkFlGmHmInJoJoJpJoIoHnGmFlFkEkEkFlHnJoLrNtPuRwSxTyUyUyUzUzUyTyTxSxQvOuMsKpInGmFlEkEkFlGmHnNsPuQvSwSxSxSxRwRwRwRwRwRwSwSxSxSxRwQvOtLrJoHmFlDjDjCiCiCiCiCiCiCiCiCiCiDjEkGmIoLqNsPuRwSwSxSxSxRwRwRwRwRwRwSwSxSxSxRwPuNsLqJoGmFkDjCiCiCiCiCiCiCiCiCiCiDiDjFkGmÄÐÜÄÐÜÄÐÜÄÐÜÄÐÜÄÐÜÄÐÜÄÐÜÄÐÜÄÐÜÄÐÜÄÐÜÄÐÜÄÐÜÄÐÜÄÐÜEr‘SxSwRwPuNsLqIoGmEkDjCiCiCiCiCiCiCiCiCiCiDjDjFlHmJoLrOtQvRwSxSxSxSwRwRwRwRwRwRwSxSxSxRwQvPuNsKqInGlEkDjCiCiPuQvQvPuOtMrLqKpJoIoIoJoJpKqMrNsOtPuQvQvPuNtLrJpHnFlEkDjCiCiCiCiCiDjEkFlHmJoLqNsPuQvQvQvPuNsMrLqKpJoIoIoJoKpLqMrNsOuPuQvQvPuNsLqJoHnFlEkDjCiCiCiCiCiDjEkFlHnJpLrNs™°ÂÄÐÜÄÐÜÄÐÜÄÐÜÄÐÜÄÐÜÄÐÜÄÐÜÄÐÜÄÐÜÄÐÜÄÐÜ˜®ÀLqMrNtPuQvQvQvOuNsLqJoHmFlEjDjCiCiCiCiCiDjEkGlHnJpMrOtPuQvQvPuOtNsMrKqJpJoIoJoJoKpLqMrOtPuQvQvPuOtNsKqIoGmFkDjMsLqJoHmFlDjCiBhAgAgAgAgAhBhCiEkGmIoKpMrNsOtOtNsMrKqJoInHmGmGlGmGmHnIoKpLrNsNtOtNtMrLqJoGmEkDjCiBhAgAgAgAgBhBhDjEkGmIoKqMrNsOtOtNsLrKpJoHnGmGmGlGmHmHnJoKpLrNsOtOtNsCmŒ˜®ÀÄÐÜÄÐÜÄÐÜÄÐÜÄÐÜÄÐÜÄÐÜÄÐÜ—«¾?d„BhCiDjFkHmJoLqMsNtOtNtMsLrKpIoHnGmGmGlGmHmInJoKqMrNsOtOtNsMrKpInGlEkCiBhAhAgAgAgAgBhCiDjFlHnJoLqNsOtOtNsMsLqKpIoEkCiAg?e>d=c=c=c=c=c=c=c=c=c=c=d>e@fBhDjGlInKpLqMrMrLrLqKqKpKpKpKqLqLrMrMrLqKpIoGmEkCi@g?e>d=c=c=c=c=c=c=c=c=c=c>d?e@fBhEkGmIoKpLqMrMrLrLqKqKpKpKpKqLqLrMrMrLqKpIoGmEjBh@f?b‚k†Ÿj†Ÿj†Ÿk†Ÿ>a=c=c=c=c=c=c>d?eAgCiEkGmJoKqLqMrMrLqLqKqKpKpKpKqLqLrMrLrLqKpInGlDjBh@f>e=d=c=c=c=c=c=c=c=c=c=c>d?eAgCiEkHmJoKqLrMrLrLq=c;b;a;a;b<b=c>d>e?e?e?e>d=d<c;b;a;a;a<b>d@fBhDjFlHmInJoJoJpJpJpJpJoIoHnGlEkCi@g>e<c;b;a;a;b<c=c>d>e?e?e>e>d=c<c;b;a;a;b<c>d@fBiEkGlHnIoJoJoJpJpJpJoJoIoHnFlEjBh@f>d<c;b;a;a;b<c=d>d?e?e?e>e>d=c<b;b;a;a;b<c>eAgCiEkGmHnIoJoJpJpJpJpJoJoInHmFlDjBh@f>d<b;a;a;a;b<c=d>d?e?e?e>e>d=c<b;b;a;a;b=c?eAgCiEkGmHnIo8_9`;a<c>d@fAgBhCiDjDjCiCiBh@g?e=c;b:`9_8_9_:`;b=d?eAgBhCiCiDjCiCiBhAg?f>d<b:a9`8_9_9`;a=c>e@fAhCiCiDjDjCiCiBh@f?e=c;b:`9_8_9`:a<b=d?eAgBhCiCiDjCiCiBhAg?e=d<b:a9`8_9_:`;b=c?e@fBhCiCiDjDjCiCiAh@f>e<c;a9`9_8_9`:a<b>d?fAgBhCiCiDiCiCiBh@g?e=c;b:`9_8_9_:`;b=d?eAgBhCiCiDjDjCiBhAg@f>d<c:a9`8_8_9`;a<c>d@fAg:a=c?eAgCiDjEkFkFlFlFlFlFkEkEjCiBh@f>d;b9`8^7]6]6]7^8_9`:`:a:a:a:`9`8_7^7]6]6]7^9_;a=c?fAgCiDjEkFkFlFlFlFlFkEkDjCiBh@f=d;b9`7^6]6]7]7^8_9`:`:a:a:a:`9`8_7^6]6]6]7^9`;b=d@fBhCiDjEkFkFlFlFlFlFkEkDjCiAg?e=c;a9_7^6]6]7^7^8_9`:a:a:a:a:`9`8_7^6]6]7]8^9`;b>d@fBhCiEjEkFkFlFlFlFlFkEkDjCiAg?e<c:a8_7^6]6]7^8^8_?eAgCiDjDjDjCiCiCiBhBhBhCiCiDjDjDjCiBh@f>d;b9`7^6]5\4[4[4[4[4[4[4[4[4[5\5\7^9_;a=d@fBhCiDjDjDjCiCiBhBhBhBhCiCiDjDjDjCiBh@f=d;b9`7^5\5\4[4[4[4[4[4[4[4[4[5\6]7^9`;b>d@fBhCiDjDjDjCiCiBhBhBhBiCiCiDjDjDjCiAh?f=c;a8_7^5\5\4[4[4[4[4[4[4[4[4[5\6]7^9`<b>d@fBhCiDjDjDjCiCiBhBhBhCiCiCiDjDjDjCiAg?e=c:a8_6]5\4[4[BhBhAg@g?e>d<c;b:a:`:`:a;a<b=c>e@fAgBhBhAg@f>d<b:`8_6]5\5\4[4[4[4[5\6]8^9`;b=d?fAgBhBhAg@f?e=d<b;a:a:`:`:a;a<b=d?e@fAgBhBhAg?f>d<b9`8^6]5\4\4[4[4[4\5\6]8_:`<b>d@fAgBhBhAg@f?e=c<b;a:a:`:`:a;a<c=d?e@fAgBhBhAg?e=d;b9`7^6]5\4[4[4[4[5\5\7]8_:a<b>d@fAgBhBhAg@f>e=c<b;a:a:`:`:a;b<c>d?e@gAgBhBhAg?e=c;a9`7^6]>d<c:a8_6]4[3Z2Y2Y1Y1Y1Y2Y3Z4[5\7^9`;b=d?e@f@f?e>d=c;b:a9`9_8_8_9`:`;b<c>d?e?f@f?e>d<b:`8^6]4[3Z2Y2Y1Y1Y2Y2Y3Z4[6]7^:`<b>d?e@f@f?e>d<c;b:a9`8_8_8_9`:a;b<c>d?e@f@f?e=d<b9`7^5\4[3Z2Y1Y1Y1Y2Y2Y3Z4[6]8_:a<c>d?e@f?f?e>d<c;a:`9`8_8_9_9`:a;b=c>d?e@f@f?e=d;b9`7^5\4[3Z2Y1Y1Y1Y2Y2Y3Z4[6]8_:a<c>d?e@f?f?e=d<b;a6]3Z1X/W.V.U.U.U.U.U.U.U.U.U.U.V/V0X2Y5\7^9`;b=c=d>d=d=c=c<c<c<c=c=c=d=d=d=c<b:`8^5\3Z1X/W.V.U.U.U.U.U.U.U.U.U.U.V/W1X3Z5\7^:`;b=c=d>d=d=c=c<c<c<c=c=c=d>d=d=c;b9`7^5\2Z0X/V.V.U.U.U.U.U.U.U.U.U.U.V/W1X3Z5\8_:a<b=c=d=d=d=c=c<c<c<c=c=c=d>d=d<c;b9`7^4[2Y0X/V.V.U.U.U.U.U.U.U.U.U.U.V0W1X3Z6]8_:a<b=c=d=d=d-U,T+S,S,T-U.V/W0W0X0X0W/W/V.U-T,S+S,S-T.V0W2Z5\7^8_9`:a;a;a;b;a;a:a:`9_7^5\3Z1X/V-T,S+S,S,T-U.V/W0W0X0X0W/W.V-U,T,S+S,S-T.V0X3Z5\7^8_:`:a;a;a;b;a;a:a9`8_7^5\3Z0X.V-T,S+S,S,T-U.V/W0W0X0X0W/W.V-U,T,S+S,T-U/V1X3Z5\7^9_:`:a;a;a;b;a;a:a9`8_7]5\2Y0W.U,T,S+S,T-T.U/V/W0W0X0X0W/W.V-U,T,S+S,T-U/V1X3[6]7^9`:`
)Q*R,T.U0W1Y3Z4[5\5\5\5\4[3Z2Y0X/V-T+S
*R
)Q
)Q*R,S-U/W1X2Y3Z4[4[4[3Z2Z1X0W.U,T+R
*Q
)Q
*Q+R,T.V0W2Y3Z4[5\5\5\5\4[3Z2Y0W.V,T+S
*R
)Q
*Q+R,T.U/W1X2Y3Z4[4[4[3Z2Y1X/W.U,T*R
*Q
)Q
*R+S,T.V0X2Y3Z4[5\5\5\5\4[3Z2Y0W.U,T+R
*Q
)Q
*R+S,T.V0W1Y2Z3Z4[4[4[3Z2Y1X/W-U,S*R
)Q
)Q
*R+S-T/V0X2Y3[4[5\5\5\5\4[3Z1Y/W.U,S*R
)Q
)Q
*R+S-T.V0W1Y,T.V0X3Z4[5\6]7^7^7^7^7^7^6]6]5\3Z1Y/W-T+R
)Q
(P
(P
(P
(P
)Q
)Q
*R+R+R+R*R
*Q
)Q
(P
(P
(P
(P
(P*R,T/V1X3Z4[6]6]7^7^7^7^7^7^6]6]5\3Z1X/V,T*R
)P
(P
(P
(P
(P
)Q
)Q*R+R+R+R*R
)Q
)Q
(P
(P
(P
(P
)Q*R-T/V1X3Z5\6]6]7^7^7^7^7^7^6]6\4[3Z1X.V,T
*R
(P
(P
(P
(P
(P
)Q
*Q*R+R+R+R
*R
)Q
)Q
(P
(P
(P
(P
)Q+R-U/W2Y3[5\6]6]7^7^7^7^7^7^6]5\4[2Z0X.V,S
*R
(P
(P
(P
(P
)P
)Q1X3Z4[5\5\5\4[4[3Z3Z3Z3Z3Z4[4[5\5\4[3Z2Y/W-U+R
)Q
(P
(P
(P
(P
(P
(P
(P
(P
(P
(P
(P
(P
(P
(P
*R,T/V1X3Z4[5\5\5\4[3[3Z3Z3Z3Z3[4[4\5\5\4[3Z1X/V-T*R
(P
(P
(P
(P
(P
(P
(P
(P
(P
(P
(P
(P
(P
(P
)P*R-T/W1Y3Z4[5\5\4\4[3Z3Z3Z3Z3Z3[4[5\5\5\4[3Z1X/V,T
*R
(P
(P
(P
(P
(P
(P
(P
(P
(P
(P
(P
(P
(P
(P
)Q+S-U/W2Y3Z4[5\5\4[4[3Z3Z3Z3Z3Z4[4[5\5\5\4[2Z1X.V,S
*Q
(P
(P
(P
(P3Z3Z2Y1X/W.U,T+S*R
*R
*R*R+S,T-U/V0X2Y2Z3Z2Y1X/W-U+S
)Q
(P
(P
(P
(P
(P
(P
(P
(P
(P
)Q+S-T/V1X2Y3Z3Z2Y1X/W.U,T+S*R
*R
*R*R+S,T-U/V0X2Y3Z3Z2Y1X/V-U+S
)Q
(P
(P
(P
(P
(P
(P
(P
(P
(P
)Q+S-U/W1X2Y3Z2Z2Y0X/V-U,T+S*R
*R
*R*R+S,T.U/W1X2Y3Z3Z2Y1X/V-T+R
)Q
(P
(P
(P
(P
(P
(P
(P
(P
(P
*Q+S-U/W1X2Y3Z2Z1Y0X/V-U,T+S*R
*R
*R*R+S,T.U/W1X2Y3Z3Z2Y0X.V,T*R
)Q
(P.V-T*R
)Q
(P
(P
(P
(P
(P
(P
(P
(P
(P
(P
(P
(P
)Q
*R,S.U/W0X1X0W/W.V-T,S+R*R
*R
*R*R+S,T.U/V0W0X0X0W.V,T*R
)Q
(P
(P
(P
(P
(P
(P
(P
(P
(P
(P
(P
(P
)Q
*R,T.V0W0X1X0W/V.U-T+S+R
*R
*R
*R+R+S-T.U/W0W1X0X/W.U,T
*R
)Q
(P
(P
(P
(P
(P
(P
(P
(P
(P
(P
(P
(P
)Q*R,T.V0W0X0X0W/V.U,T+S*R
*R
*R*R+R,S-T.V/W0X1X0X/W.U,S
*Q
)P
(P
(P
(P
(P
(P
(P
(P
(P
(P
(P
(P
(P
)Q+R-T/V0W0X0X0W/V-U,T