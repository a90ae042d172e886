{"frame":{"shape":"circle","nail_count":240,"size":60},"tolerance":20,"motifs":[{"curve":{"handles":[{"x":0,"y":-2600},{"x":1769,"y":-1123},{"x":1527,"y":719},{"x":170,"y":1350},{"x":-845,"y":699},{"x":-840,"y":-273},{"x":-177,"y":-689},{"x":393,"y":-418},{"x":454,"y":87},{"x":137,"y":346},{"x":-176,"y":243}],"is_closed":false},"style":{"color":"gold","density":70,"copies":1,"is_mirrored":false}}]}
