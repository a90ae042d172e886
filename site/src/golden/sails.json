{"frame":{"shape":"square","nail_count":336,"size":60},"tolerance":20,"motifs":[{"curve":{"handles":[{"x":200,"y":-2700},{"x":-500,"y":0},{"x":-2400,"y":1300}],"is_closed":false},"style":{"color":"ivory","density":120,"copies":1,"is_mirrored":false}},{"curve":{"handles":[{"x":400,"y":-2700},{"x":1000,"y":0},{"x":2500,"y":1300}],"is_closed":false},"style":{"color":"coral","density":120,"copies":1,"is_mirrored":false}},{"curve":{"handles":[{"x":-2700,"y":2400},{"x":-1300,"y":1800},{"x":0,"y":2100},{"x":1300,"y":2400},{"x":2700,"y":1800}],"is_closed":false},"style":{"color":"sky","density":120,"copies":1,"is_mirrored":false}}]}
