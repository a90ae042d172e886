{"frame":{"shape":"circle","nail_count":240,"size":60},"tolerance":20,"motifs":[{"curve":{"handles":[{"x":0,"y":-750},{"x":480,"y":-1330},{"x":1220,"y":-1330},{"x":1620,"y":-600},{"x":1150,"y":520},{"x":0,"y":1650}],"is_closed":false},"style":{"color":"rose","density":100,"copies":1,"is_mirrored":true}}]}
