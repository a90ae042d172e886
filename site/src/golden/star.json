{"frame":{"shape":"circle","nail_count":240,"size":60},"tolerance":20,"motifs":[{"curve":{"handles":[{"x":0,"y":-2900},{"x":640,"y":-880},{"x":2760,"y":-900}],"is_closed":false},"style":{"color":"gold","density":70,"copies":5,"is_mirrored":false}},{"curve":{"handles":[{"x":-1700,"y":-2350},{"x":0,"y":-1750},{"x":1700,"y":-2350}],"is_closed":false},"style":{"color":"sky","density":60,"copies":5,"is_mirrored":false}}]}
