// The points of each bone's drawing. A bone lies along x from 0 to 500, so a portion is 100 wide,
// and it stays within 100 of that axis.
import ../rules/bones { Bone }

pub table outline_points(bone: Bone) -> Str {
  :maxilla    => """
    0,30 0,-10 30,-22 80,-34 120,-62 190,-90 270,-100 270,-100 210,-70 184,-40 200,-12 270,-4 360,4
    440,14 500,30 500,30 450,42 360,46 250,50 120,52 30,50
    """
  :dentary    => """
    0,0 4,-22 40,-26 150,-22 280,-22 370,-30 440,-48 500,-56 500,-56 470,-22 492,2 466,24 500,62
    500,62 430,62 340,54 200,50 90,52 30,48 6,28
    """
  :scapula    => """
    0,-10 6,-70 40,-86 76,-74 100,-36 150,-26 250,-24 340,-30 420,-44 484,-62 500,-50 498,0 500,46
    484,54 420,38 340,26 250,22 150,24 90,32 56,58 30,56 26,28 4,24
    """
  :humerus    => """
    0,-10 6,-56 30,-80 64,-66 110,-48 180,-40 250,-40 330,-40 400,-48 450,-74 488,-72 500,-40 490,-4
    500,34 486,68 450,66 400,38 330,28 250,30 205,44 178,88 150,96 118,74 70,66 26,62 4,36
    """
  :ulna       => """
    0,-20 6,-50 34,-52 66,-34 96,-40 122,-82 144,-80 162,-44 220,-28 300,-28 380,-32 440,-48 484,-58
    500,-34 500,24 484,50 440,46 380,34 300,34 210,40 130,52 60,48 14,24
    """
  :sacrum     => """
    0,80 4,46 0,8 14,-6 14,-40 8,-92 92,-92 86,-40 100,-14 114,-40 108,-92 192,-92 186,-40 200,-14
    214,-40 208,-92 292,-92 286,-40 300,-14 314,-40 308,-92 392,-92 386,-40 400,-14 414,-40 408,-92
    492,-92 486,-40 486,-6 500,8 496,46 500,84 484,88 450,58 416,88 384,88 350,58 316,88 284,88
    250,58 216,88 184,88 150,58 116,88 84,88 50,58 16,88
    """
  :ilium      => """
    0,0 4,-50 50,-82 150,-96 260,-92 380,-70 470,-46 500,-34 500,10 480,22 400,26 366,34 360,70
    330,78 314,46 280,20 236,22 204,50 186,96 150,100 122,84 140,44 120,22 84,30 56,62 20,54
    """
  :pubis      => """
    0,-20 4,-66 34,-76 50,-50 80,-28 150,-20 250,-24 340,-20 400,-24 430,-48 452,-96 476,-100
    494,-50 500,20 496,70 474,84 448,54 400,24 340,20 250,24 150,22 100,32 70,64 36,74 14,52 26,20
    """
  :ischium    => """
    0,-40 10,-74 44,-70 70,-36 130,-20 250,-16 360,-16 430,-24 480,-36 500,-26 500,26 484,40 430,24
    360,16 250,18 196,26 178,62 140,60 122,34 90,40 56,76 20,74 14,46 36,16 30,-14
    """
  :femur      => """
    2,-30 0,-62 20,-82 48,-76 58,-48 80,-28 130,-20 150,-24 158,-42 178,-40 192,-24 250,-27 330,-26
    400,-30 445,-46 480,-58 500,-42 500,-14 488,0 500,16 500,46 478,60 445,48 400,32 330,28 250,30
    170,34 110,42 70,56 48,58 44,44 20,46 4,28 8,-4
    """
  :tibia      => """
    4,-50 14,-76 44,-74 80,-46 120,-28 200,-24 300,-22 380,-26 440,-40 480,-62 500,-56 496,-20
    492,10 500,46 484,58 440,40 380,26 300,22 215,24 195,40 150,44 122,34 80,42 36,62 6,58 0,30 8,10
    0,-20
    """
  :metatarsal => """
    0,-40 6,-70 36,-68 80,-46 150,-36 250,-33 340,-35 400,-42 440,-58 482,-58 500,-34 494,0 500,34
    482,58 440,58 400,42 340,35 250,33 150,36 80,46 36,66 4,64 0,30
    """
}

// The hollows and grooves, which are shaded.
pub table hollow_points(bone: Bone) -> Str {
  :maxilla    => """
    120,-10 150,-38 170,-20 156,4 | 60,20 70,14 78,24 | 210,24 222,18 230,28 | 310,24 322,18 330,28
    """
  :dentary    => "60,6 250,4 440,-10 440,-10 250,14 | 24,14 34,6 40,18 | 90,28 102,22 108,32"
  :scapula    => "24,-50 56,-64 76,-30 44,-14 | 220,0 220,0 470,-22 470,-4"
  :humerus    => "40,-10 110,10 170,60 170,60 120,40 44,20 | 400,-2 400,-2 470,-22 474,18"
  :ulna       => "110,-14 150,-20 300,2 300,2 130,12 | 420,0 420,0 478,-18 480,10"
  :sacrum     => """
    26,24 50,8 76,24 50,40 | 126,24 150,8 176,24 150,40 | 226,24 250,8 276,24 250,40 | 326,24 350,8
    376,24 350,40 | 426,24 450,8 476,24 450,40
    """
  :ilium      => """
    40,-30 120,-70 220,-66 210,-16 100,-10 | 256,-64 360,-48 450,-20 360,-6 266,-14
    """
  :pubis      => "130,2 130,2 260,-6 380,0 380,0 260,10 | 456,-40 476,-50 482,40 462,30"
  :ischium    => "50,-24 80,-14 240,0 240,0 70,16"
  :femur      => "44,22 90,14 140,20 140,20 80,32 | 390,0 390,0 466,-14 474,12"
  :tibia      => "24,-30 60,-26 150,-4 150,-4 30,4 | 400,0 400,0 474,-28 474,24"
  :metatarsal => "432,0 452,-26 478,-16 478,16 452,26 | 30,-16 170,0 170,0 30,16"
}
