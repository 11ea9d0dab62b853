// The same scene in English and in German. The German needs more pages than the scene allows.

@cast mira 520 Old Mira
@cast hero 330 [name hero]

@scene dock pages 3
@say mira
Ah, [name hero].[pause 20] The last ferry left an hour ago,[pause 10] and the
fog is[speed 8] thick[speed 2] tonight.[pause 20] [cue bell][mood worried]Did you hear that bell?

Will you row across?
@option row I'm not afraid.
@option end I'll wait for dawn.

@scene row
@say hero
Hand me the oars.[cue splash]

@scene dock_de pages 3
@say mira
Ach, [name hero].[pause 20] Die letzte Fähre hat schon vor einer Stunde abgelegt,[pause 10] und der
Nebel ist heute Nacht[speed 8] furchtbar[speed 2] dicht.[pause 20] [cue bell][mood worried]Hast du
die Glocke der Donaudampfschifffahrtsgesellschaft gehört?

Ruderst du hinüber?
@option row Ich habe keine Angst.
@option end Ich warte bis morgen.
