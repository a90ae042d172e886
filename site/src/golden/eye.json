{"frame":{"shape":"oval","nail_count":240,"size":60},"tolerance":20,"motifs":[{"curve":{"handles":[{"x":-2500,"y":0},{"x":0,"y":-1150},{"x":2500,"y":0}],"is_closed":false},"style":{"color":"gold","density":110,"copies":2,"is_mirrored":false}},{"curve":{"handles":[{"x":0,"y":-620},{"x":537,"y":-310},{"x":537,"y":310},{"x":0,"y":620},{"x":-537,"y":310},{"x":-537,"y":-310}],"is_closed":true},"style":{"color":"sky","density":50,"copies":1,"is_mirrored":false}}]}
