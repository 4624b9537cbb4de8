// Patterns that grow on any network from messages between neighbors, and heal after damage.
//
// Build a Recipe from pieces, make a Network from it, add nodes and links, and run rounds. Or make
// a Device for each node, and carry their packets.

pub module

import bytes { Anywhere, Bytes }
import ./device
import ./dwell
import ./graph
import ./message
import ./network
import ./packet
import ./progress
import ./recipe
import ./same

pub type Recipe<Input: Owned, Value: Owned + Copy + Equal> = recipe.Recipe<Input, Value>
pub type Region = recipe.Region
pub type Number = recipe.Number
pub type Paint = recipe.Paint
pub type Count = recipe.Count
pub type Hops = message.Hops

// A call that takes a `Field<Kind>` accepts any kind of field.
pub type Field<Kind> = recipe.Field<Kind>
pub type RegionKind = recipe.RegionKind
pub type NumberKind = recipe.NumberKind
pub type PaintKind = recipe.PaintKind

// How a network tells that a value has changed. Any type that has `==` meets it.
pub trait Same = same.Same

pub type Network<Input: Owned, Value: Owned + Copy + Same> = network.Network<Input, Value>
pub type Dwell = dwell.Dwell
pub type NodeId = graph.NodeId
pub type NodeError = graph.NodeError
pub type NotSettled = network.NotSettled
pub type Progress = progress.Progress

pub type Device<Input: Owned, Value: Owned + Copy + Same + Bytes<Anywhere>> =
  device.Device<Input, Value>

pub type Patience = device.Patience
pub type PacketError = packet.PacketError
