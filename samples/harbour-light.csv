flaw,scene,Paris,London,Rochester,Ohio 16mm,Canberra,Wellington,Amsterdam,Prague,Buenos Aires,Yukon fragment
Hair in the gate,Opening titles,C,C,C,C,C,M,M,M,M,M
Thumbprint on the title card,Opening titles,A,C,C,C,C,M,M,M,M,M
Punched cue mark,Opening titles,A,A,P,A,A,M,M,M,M,M
Tramline down the left,The quay,A,A,P,C,C,C,A,A,A,M
Dust on the lens,The quay,C,C,C,C,C,C,C,C,C,M
Crooked splice,The quay,A,A,A,A,A,A,C,C,C,M
Censor's notch,The quay,A,A,A,A,A,A,A,C,C,M
Water stain,The storm,M,C,C,C,C,C,A,A,A,M
Torn perforation,The storm,M,A,P,A,C,C,A,A,A,M
Static flash,The storm,M,A,A,A,A,A,C,C,C,M
Cinch marks,The storm,M,A,A,A,P,C,A,A,A,M
Speck by the mast,The storm,M,C,A,A,A,A,A,C,A,M
Emulsion scrape,The lighthouse,A,M,A,A,A,A,A,C,C,M
Burn hole,The lighthouse,A,A,P,C,C,C,A,A,A,M
Oil spots,The lighthouse,P,A,A,A,A,A,A,A,A,M
Buckled frame,The lighthouse,A,C,C,C,C,C,A,A,A,M
Diagonal scratch,Homecoming,A,C,C,M,C,C,A,A,M,A
Nitrate bloom,Homecoming,A,A,A,M,A,A,A,A,M,P
Grease pencil cross,Homecoming,A,A,A,M,A,P,P,A,M,A
