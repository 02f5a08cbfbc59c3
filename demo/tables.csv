# Elements: code,kind,name,unit,scale,reference,width
001001,identifier,Station,,0,0,17
004001,identifier,Year,,0,0,12
004002,identifier,Month,,0,0,4
004003,identifier,Day,,0,0,6
008192,identifier,Correction,,0,0,4
012101,measure,Temperatura máxima,°C,1,-200,10
013011,rainfall,Precipitação,mm,1,0,12
031001,count,Count,,0,0,8

# Sequences: code,sequence,name,codes
301011,sequence,Month of the report,004001 004002
302001,sequence,One day,004003 012101 013011
302002,sequence,One day from a fine gauge,004003 012101 207001 013011 207000
307001,sequence,A station's days,001001 101000 031001 302001
307002,sequence,A station's days from a fine gauge,001001 101000 031001 302002
