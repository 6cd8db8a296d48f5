# Four Romance languages, in a broad transcription that's simplified for teaching.
meaning,Italian,Spanish,Portuguese,French
goat,kapra,kabra,kabra,ʃɛvr
dear,karo,karo,karu,ʃɛr
head,kapo,kabo,kabu,ʃɛf
meat,karne,karne,karne,ʃɛr
horse,kavalːo,kabaʎo,kavalu,ʃəval
dog,kane,,kãu,ʃjɛ̃
color,kolore,kolor,kor,kulœr
body,kɔrpo,kwerpo,korpu,kɔr
neck,kɔlːo,kweʎo,kɔlu,ku
cure,kura,kura,kura,kyr
hard,duro,duro,duru,dyr
pure,puro,puro,puru,pyr
wall,muro,muro,muru,myr
sea,mare,mar,mar,mɛr
salt,sale,sal,sal,sɛl
life,vita,bida,vida,vi
shore,riva,riba,riba,riv
door,pɔrta,pwerta,pɔrta,pɔrt
death,mɔrte,mwerte,mɔrte,mɔr
part,parte,parte,parte,par
moon,luna,luna,lua,lyn
wool,lana,lana,lã,lɛn
wolf,lupo,lobo,lobu,lu
meadow,prato,prado,pradu,pre
