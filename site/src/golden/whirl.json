{"frame":{"shape":"circle","nail_count":240,"size":60},"tolerance":20,"motifs":[{"curve":{"handles":[{"x":0,"y":-2750},{"x":1473,"y":-850},{"x":910,"y":526},{"x":0,"y":650}],"is_closed":false},"style":{"color":"jade","density":100,"copies":1,"is_mirrored":false}},{"curve":{"handles":[{"x":2382,"y":1375},{"x":0,"y":1700},{"x":-910,"y":526},{"x":-563,"y":-325}],"is_closed":false},"style":{"color":"gold","density":100,"copies":1,"is_mirrored":false}},{"curve":{"handles":[{"x":-2382,"y":1375},{"x":-1473,"y":-850},{"x":0,"y":-1051},{"x":563,"y":-325}],"is_closed":false},"style":{"color":"rose","density":100,"copies":1,"is_mirrored":false}}]}
