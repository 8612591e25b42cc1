// Cuts a triangle mesh with horizontal planes, and chains the cuts into nested outlines.

pub module

import ./src/mesh as meshes

pub type Mesh = meshes.Mesh
pub type MeshError = meshes.MeshError
pub type Triangle = meshes.Triangle
pub type Vertex = meshes.Vertex

pub const max_coordinate = meshes.max_coordinate
